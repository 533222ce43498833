# The grammar of the sample preaching. sample.stet describes the notation.

sermon: <opening>¶<teaching>¶<parable>¶<middle>¶<middle>¶<appeal> <blessing> Amen.
middle: <teaching> | <teaching> | <parable> | <rebuke> | <rebuke>

opening: <text> <puzzle> <doctrine> <plan>
teaching: <point> <doctrine> <proof> <doctrine> <question> | <point> <objection> <doctrine> <proof>
  <question> <doctrine> <likeness> <doctrine> | <point> <likeness> <proof> <question> <doctrine>
parable: <scene> <deed> <trouble> <cry> <outcome> <moral> | <scene> <trouble> <deed> <outcome> <moral>
rebuke: <woe> <charge> <question> <warning> | <charge> <woe> <likeness> <warning> <question>
appeal: <urging> <urging> <promise> | <urging> <warning> <promise> | <promise> <question> <urging>

text:
  <Flock>, our text is from the <ordinal> chapter of <name>: <Saying>.
  It is written in the book of <name>, <flock>, that <saying>.
  Hear what <=name> <said> unto the <people> of <place>: <Saying>.
  I would speak <today> of <=virtue>, and of the <adjective> <=thing>.
puzzle:
  Many <people> have <pondered> these words, and have found only <things>.
  The saying is <adjective>, and <person> could make nothing of it.
  I <pondered> this <when>, and was filled with <feeling>.
plan:
  I shall treat of it under <number> heads, and be done <when>.
  Let us speak first of <=sin>, then of <=virtue>, and lastly of the <=thing>.
  Bear with me, <flock>, as the <beast> bears with the <thing>.
point:
  <Firstly>, consider the <=beast>, how it <moves> <where>.
  <Firstly>, observe that <saying>.
  We come now to the <adjective> matter of the <=thing>.
  And what, <flock>, shall we say of <quality>?
doctrine:
  <Verily>, <saying>. | <Saying>; and <saying>. | For <saying>, even <where>.
  It is better to <verb> <object> than to <verb> <object>.
  There is no <virtue> without <quality>, nor any <thing> without its <part>.
  We are all <adjective> <things> in the <room> of <quality>.
  <Quality> is not <adjective>, neither is it <adjective>; it <moves> <where>, and <verbs> <object>.
saying:
  blessed are the <adjective>, for they shall <verb> <object>
  he that <verbs> <object> shall not <verb> <object>
  <sin> is the <part> of <sin>, and <virtue> the <part> of <virtue>
  the <adjective> <beast> <verbs> not the <thing>
  no <trade> can <verb> <number> <things>
  <quality> <moves> <where> like the <adjective> <beast>
  the <thing> of <virtue> <verbs> the <thing> of <sin>
  <people> shall <verb> their <things> <when>
proof:
  Did not <person> <verb> <object> <when>?
  The learned <name> of <place> counts <number> kinds of <sin>, and <did> them all.
  In the original tongue the word is <name>, which signifies <adjective> <things>.
  Thus <=name> <did> <object>, and it was reckoned unto him as <quality>.
objection:
  But some <adjective> <trade> will say, I have no <thing>.
  You will answer me that <saying>. I deny it.
  Now the <people> teach that <saying>, but they have never <done> <object>.
likeness:
  <Quality> is like unto the <thing>, which <person> <did> <where>.
  As the <beast> <verbs> the <thing>, so <sin> <verbs> <object>.
  Life itself, <flock>, is very like <object>: we <verb> it <when>, and it is <adjective>.
question:
  Which of you has not <done> <object> <when>? | And where is your <=thing> now?
  What shall it profit the <trade> to <verb> <number> <things>, and lose his own <thing>?
  Are you <adjective>, <flock>, or are you merely <adjective>?
  Shall the <thing> say unto the <trade>, Why hast thou <done> me?
scene:
  There was once in <place> a certain <=trade>, who had <number> <things> and one <=beast>.
  I knew a certain <=trade> in <place>, much given to <=sin>.
  It came to pass <when> that the <=trade> went down to <place> with his <adjective> <=thing>.
deed:
  He <did> <object>, and <did> <object>, and saw that it was <adjective>.
  For <number> years he <did> his <things> <where>, and told no one but <person>.
trouble:
  But lo, there came <number> <adjective> <people>, and <did> his <=thing>.
  And <when> the <=beast> arose <where>, and <did> him.
  Then a great <feeling> fell upon <place>, and all the <things> were <done>.
cry:
  And he cried with a <voice> voice, Who hath <done> my <thing>?
  Then <person> <said> unto him, Friend, <verb> thy <thing>.
outcome:
  And he went away <adjective>, for he had many <things>.
  They found him <when> <where>, full of <feeling>, and his <thing> was <done>.
  And the <=thing> is <where> unto this day.
moral:
  <Flock>, we are that <=beast>. | Go, and <verb> likewise.
  Now the <=thing> is <quality>, and the <=beast> is <person>.
woe:
  Woe unto you, <people> and <people>, who <verb> <object> <where>!
  O <adjective> generation! O <things> of <sin>!
charge:
  I have seen <=sin> <where>, and I have smelt it <where>.
  You <verb> your <things> <when>, yet you will not <verb> <object>.
  There is one among us <today> who has <done> <object>, and I name no names, but it is <person>.
warning:
  The day is coming when every <thing> shall be <done>, and every <beast> made <adjective>.
  Then shall there be <feeling> <where>, and no <thing> to be had in all <place>.
  Beware of <sin>, for it begins with <things> and it ends <where>.
urging:
  Therefore <verb> <object>, and put away <=sin>. | Let us <verb> our <things> with <feeling>.
  Go home <today>, <flock>, and <verb> <object>, while it is yet <adjective>.
promise:
  Then shall the <beast> lie down with the <beast>, and the <people> shall <verb> no more.
  For there is laid up for you <where> the <adjective> <thing> of <=virtue>.
blessing:
  And now may <virtue> and <virtue> <verb> you, both <today> and <when>.
  The collection <today> is for the <adjective> <people> of <place>.

object: the <thing> | the <=thing> | the <adjective> <thing> | the <adjective> <beast> | <things>
  <adjective> <things> | the <thing> of <quality> | the <trade>'s <thing> | the <part> of the <thing>
person: <name> | <=name> | the <trade> | the prophet <name> | my own <kin> | the <trade>'s <kin>
where: in the <room> | under the <thing> | among the <things> | behind the <room> | in <place>
  upon the waters | in the wilderness | at the gates of <place> | in high places | in the back pews
when: on the <ordinal> day | before breakfast | in the days of <name> | at harvest | by night
  in due season | last Tuesday | at the last trump | after evensong | all through Lent | in the rain
quality: <virtue> | <sin> | <=virtue> | <=sin>

name: <stem><ending> | <stem><link><ending>
place: <stem><town> | <stem><town> | Upper <stem><town> | Nineveh | Babylon | Swindon
stem: Ab | Hab | Zeb | Jeh | Mal | Ob | Ez | Neh | Gad | Shem | Uz | Eph | Bild | Hez | Mesh | Tob
  Zeph | Nah | Ich | Barn | Og | Jed | Mord | Phin
link: ed | ak | im | osh | el | ub | az | on | am | iph
ending: iah | ad | uk | ai | eth | us | iel | ob | am | ash | ezer | or
town: ron | bury | mouth | esda | ith | wick | aron | ington

flock: brethren | dearly beloved | my friends | little flock | brothers and sisters | poor sinners
today: this morning | this evening | this day | tonight | this Sabbath
firstly: firstly | secondly | thirdly | again | moreover | seventhly | lastly | in the next place
verily: verily | truly | mark it well | I say unto you | be not deceived | depend upon it | behold
said: said | spake | wrote | whispered | cried | prophesied
pondered: pondered | weighed | searched | chewed upon | wept over | misread
voice: loud | small | terrible | muffled | borrowed
number: two | three | four | five | seven | nine | twelve | forty | seventy | threescore | ten thousand
ordinal: first | second | third | fourth | sixth | seventh | ninth | eleventh | fortieth | last
virtue: patience | charity | meekness | thrift | mercy | faith | hope | temperance | punctuality
  humility | diligence | grace | wisdom | tidiness | silence | fortitude | gratitude | long-suffering
sin: pride | sloth | envy | gluttony | wrath | vanity | avarice | gossip | whistling | backsliding
  idolatry | dancing | murmuring | doubt | fidgeting | folly | lukewarmness | novel-reading
feeling: fear | trembling | joy | gladness | sorrow | amazement | lamentation | drowsiness | zeal
  confusion | rejoicing | indigestion | shame | wailing
adjective: meek | damp | righteous | wicked | barren | everlasting | lukewarm | stiff-necked | humble
  unleavened | crooked | narrow | proud | weary | holy | foolish | golden | fallen | bitter | upright
  lost | mighty | threadbare | perishable | contrite | stout | hollow | fruitful | unwashed | solemn
  wayward | brazen | lowly | spotless | heavy | idle | secret | tepid | glorious | second-hand
thing: lamp | bushel | ladder | teapot | millstone | vineyard | umbrella | trumpet | turnip | plough
  candle | fig tree | bucket | garment | loaf | yoke | hassock | sickle | wheelbarrow | crown | net
  mustard seed | kettle | anchor | pudding | harp | gate | sandal | spoon | staff | hedge | soul
  conscience | bicycle | cup | fleece | sardine tin | altar | doormat | heart
things: lamps | loaves | fishes | talents | turnips | thorns | vessels | sheaves | biscuits | riches
  garments | stones | lilies | spoons | tares | burdens | hymn books | chariots | figs | trousers
  idols | candlesticks | ashes | crumbs | wineskins | raffle tickets | cedars | pearls | locusts | debts
part: root | handle | fruit | hem | lid | shadow | cornerstone | wages | spout | beginning | end | rind
room: vestry | temple | pantry | belfry | valley | marketplace | furnace | garden | barn | scullery
  tabernacle | counting-house | cupboard | pit
beast: sparrow | camel | ox | lamb | serpent | goat | whale | ant | lion | dove | ferret | raven | moth
  donkey | haddock | leviathan | hen | wolf | newt | badger | worm | pelican
trade: shepherd | sower | steward | publican | potter | fisherman | verger | king | merchant | grocer
  centurion | tentmaker | bishop | beggar | plumber | organist | judge | churchwarden | dentist
people: scribes | Pharisees | elders | sinners | nations | saints | heathen | pilgrims | bell-ringers
  widows | moneychangers | prophets | scoffers | tenors | Philistines | archdeacons | latecomers
kin: aunt | brother | grandmother | uncle | firstborn | cousin | mother-in-law
moves: walketh | creepeth | abideth | sleepeth | flourisheth | crieth | lurketh | toileth | waiteth
verb: inherit | covet | forsake | seek | gather | bury | polish | smite | anoint | borrow | bless | mend
  cast out | despise | carry | count | sow | reap | boil | forgive | hide | lift up | devour | cherish
verbs: inheriteth | coveteth | forsaketh | seeketh | gathereth | burieth | polisheth | smiteth | loveth
  borroweth | mendeth | despiseth | feareth | soweth | boileth | hideth | devoureth | knoweth
did: coveted | forsook | sought | gathered | buried | polished | smote | anointed | borrowed | blessed
  mended | despised | counted | boiled | forgave | hid | devoured | rebuked | sold | mislaid | begat
done: coveted | forsaken | gathered | buried | polished | smitten | anointed | borrowed | mended | sold
  despised | numbered | boiled | forgiven | hidden | devoured | rebuked | mislaid | weighed | scattered
