# Notes

## Open questions
None.

## Rules that must always hold
1. Every count in the model is what I'd get by scanning the text myself, and `count` counts the phrase
   that I typed.
2. The search finds a word if it's there, and never if it isn't, however lopsided the keys are. Bad
   keys don't make it crawl.
3. I keep a sermon by noting its seed and my command. Those give the same sermon from a text or from
   its saved model, on any number of cores and in every release, whichever release saved the model.
   That fixes the defaults, the sample, what ends a sentence and the model that a text gives. A UTF-16
   text is refused, but a model that was saved from one keeps its seeds.
4. Each word follows the longest context that the memory allows and the text continues, as often as
   it does in the text. With `--max-quote`, only the words that aren't barred count.
5. What's reported as quoted is in the text, and no quotation goes unreported. With `--trim-amens`,
   that's of the words that are left.
6. A save either gives me a file that holds just the new model, or fails and leaves my file as it was.
   It never costs me my text, and a damaged model is refused.
7. A model is never learned as if it were a text, and any file that `learn` would replace as a model
   is one that it refuses as a text.
8. With `--max-quote N`, no drawn word ever completes N + 1 words in a row that are in the text, or
   earlier in its sermon, and that comes before trimming. `--trim-amens` changes no draw and only takes
   out stray Amens, so never my opening or an "Amen." that finishes a longer sentence. A stray Amen
   stays if trimming it would break the limit, and the summary says how many stayed in the whole book.
9. The limit takes no more than it must. Each sermon is as it would be without the limit up to its
   first barred word, whatever happens to the others in its book. The preacher drops a remembered word
   only if no unbarred word follows, and cuts a sermon short only if no word is left.

## Other rules

### Texts
- A word is whatever lies between spaces, tabs, line ends and form feeds, with its capitals and
  punctuation. A text needn't be UTF-8, and its bytes are printed as they are. UTF-8's byte-order
  mark at the start of a file is dropped.
- The texts need at least one word, and have to come to less than 4 GiB, since counts have 32 bits. A
  line end is counted after each text, so one of 4,294,967,294 bytes is learned, and one more byte is
  refused. A first-release model that claims more words than that could hold is refused as too long.
- A gigabyte of prose takes at most twice the memory to learn that it does in one file, whatever the
  size of its pieces.
- A file of 4 MiB or more is refused if its size or its time changes while it's being read. A smaller
  one that's rewritten is read again, and refused if that keeps happening. Both go for `< file` too.
  In a file of any size, a write that was already under way can go unnoticed.

### Models
- A file starts as a model does if its first 14 bytes are `sermon model`, a line feed, and 0x82 (the
  first release) or 0x02. Nothing may come before them, not even a byte-order mark.
- A save that's interrupted leaves the old model as it was, and may leave a hidden file beside it,
  whose name ends in `.saving~`. The next save there removes it.
- An empty file that's given as `-o /dev/stdout` or the like is written in place. It's emptied again if
  the save fails, unless `learn` is killed or has no right to open that file itself. What's left then
  is refused as damaged.
- If `learn` fails while standard error leads to the model at `-o`, as after `>> MODEL 2>&1`, it exits
  with 1 and gives no message, since that would spoil the model.
- `count` includes occurrences that overlap. A phrase with no words is a bad command line. A blank
  argument isn't a word, so it doesn't start the phrase.

### Sermons
- A sermon with no opening opens the text anywhere, and goes back up to 100 words for the start of
  that sentence. It draws `--words` words, and up to 100 more to finish its sentence, unless
  `--max-quote` cuts it short. Running out among those last words counts as being cut short too.
- A word ends a sentence if it ends in `.`, `!` or `?`, then any number of `"`, `'`, `)`, `]` and `_`,
  then at most one `”` or `’`. So `Repent.’”` and `Weep.”)` don't, since old seeds matter more.
- An opening isn't counted toward `--words`, but is in the summary. The headings and the closing
  "Amen." are in neither.
- `--max-quote` tells an opening's words apart by their spelling, even those that the text lacks.
- A draw that finds every word barred gives no word, so it doesn't count as backing off.
- If trimming all of a sermon's stray Amens would break `--max-quote`, they're trimmed from first to
  last, each only if the limit still holds, until no more can go. Several in a row are tried together,
  and then without the first of them, and so on.
- Lines have up to 72 characters, unless one word is longer. In a word that isn't UTF-8, each byte
  is a character. A paragraph ends with the sentence that takes it to 70 words. Sermons have headings
  only if there are several.
- The summary's percentage is rounded down, so 100% means every word.
