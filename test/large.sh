#!/bin/sh
# Learns three million words and preaches a book from them. Each step takes about a second, so
# the time limits only catch work that grows too fast.
set -eu

# Counts a phrase in the file `text`, by a plain scan.
scan() {
  awk -v phrase="$1" '
    BEGIN { n = split(phrase, wanted, " ") }
    {
      for (i = 1; i <= NF; i++) {
        recent[++seen % n] = $i
        for (k = 0; k < n && recent[(seen - k) % n] == wanted[n - k]; k++) {}
        if (k == n) count++
      }
    }
    END { print count + 0 }' text
}

"$PROGRAM" sample --words 3000000 > text
timeout 30 "$PROGRAM" learn text -o model
test "$(wc -c < model)" -lt 19000000  # That's just over 6 bytes a word.

# The models that src/kept/ holds have one page and one shard. This pins the layout of many. If it
# fails, the models that users have saved may no longer load, so don't just change the number.
test "$(cksum < model)" = '1071820281 18251955'

for phrase in the 'Amen.' 'of the' 'the the' 'Woe unto you, tenors and' \
  'There is one among us tonight who has buried the' \
  'and I name no names, but it is my own aunt.' \
  'Life itself, brothers and sisters, is very like the end of the'; do
  test "$("$PROGRAM" count model "$phrase")" = "$(scan "$phrase")"
done

# A large file is read in parts, but gives the model that a pipe or many small files do.
cat text | "$PROGRAM" learn - -o again
cmp model again
"$PROGRAM" learn - -o again < text
cmp model again
STET_CORES=3 "$PROGRAM" learn text -o again
cmp model again
split -C 400000 text small.
{ printf '\357\273\277'; cat small.a[b-m]; } > marked
"$PROGRAM" learn small.aa marked small.a[n-z] small.b? -o again
cmp model again

# On every level, a search takes at most 1.2 probes on average, and never more than three.
"$PROGRAM" inspect model |
  awk 'NR > 2 && !($4 >= 1 && $4 <= 1.2 && $5 <= 3) { slow = 1 } END { exit slow || NR != 14 }'

book='--sermons 100 --words 2000 --drift --memory 12 --mark --seed 7'
timeout 15 "$PROGRAM" preach --model model $book > reloaded 2> reloaded.summary
timeout 45 "$PROGRAM" preach text $book > direct 2> direct.summary
cmp reloaded direct
cmp reloaded.summary direct.summary
test "$(wc -w < reloaded)" -gt 200000

# A seed's books stay the same from one release to the next, and so do their summaries.
checksum() { "$PROGRAM" preach -n 100 -w 2000 --mark --seed 7 --model "$@" 2>&1 | cksum; }
test "$(checksum model --memory 0)" = '392050907 1124208'
test "$(checksum model --memory 1)" = '3477619524 1124009'
test "$(checksum model --memory 2.5)" = '3573838485 1150714'
test "$(checksum model --memory 12 --drift)" = '3520134260 1127230'
test "$(checksum model --memory 2 --max-quote 1)" = '2827169485 1158795'
test "$(checksum model --memory 2.5 --max-quote 7)" = '1063443180 1129707'
test "$(checksum model --memory 12 --drift --max-quote 12)" = '1197976141 1134050'
test "$(checksum model --memory 12 --drift --trim-amens)" = '4043929739 1124137'
test "$(checksum model --memory 2 --max-quote 5 --trim-amens)" = '1509533032 1133235'

# A large model is read on several cores, unless it's piped. Damage anywhere in it is noticed.
test "$(cat model | "$PROGRAM" count /dev/stdin of the)" = "$("$PROGRAM" count model of the)"
size=$(wc -c < model)
for at in 13 100 $((size / 3)) $((size * 9 / 10)) $((size - 20)) $((size - 6)); do
  cp model damaged
  printf 'woe' | dd of=damaged bs=1 seek="$at" conv=notrunc 2> /dev/null
  if "$PROGRAM" count damaged woe 2> err; then exit 1; fi
  grep -q 'the model is damaged' err
done

# Past 2^24 words, a position takes a fourth byte. That layout is pinned too.
cat text text text text text text > longer
timeout 60 "$PROGRAM" learn longer -o again
test "$(cksum < again)" = '392551716 126819778'
for phrase in the 'of the' 'and I name no names, but it is my own aunt.'; do
  test "$("$PROGRAM" count again "$phrase")" = $((6 * $("$PROGRAM" count model "$phrase")))
done
test "$(checksum again --memory 6 --drift)" = '3092945193 1130633'
rm longer again

# The most lopsided text there is: one word, over and over.
awk 'BEGIN { for (i = 0; i < 3000000; i++) print "woe" }' > text
timeout 30 "$PROGRAM" learn text -o model
test "$("$PROGRAM" count model woe woe woe)" = 2999998
timeout 15 "$PROGRAM" preach --model model $book > reloaded 2> reloaded.summary
