# Reviews
Points 1, 4, 8, 9 and 11 below have since been mended, as README.md describes. The others stand.

## 2027-01-07, after `--trim-amens` (a6af99e)
**No bug found.**

### What I tried
- **27,000 random small texts and commands,** mixing openings, memories, `--drift`, `--mark`,
  `--max-quote` and `--trim-amens`, against a separate checker. It checked each word's context, the
  limit, where sermons end, which Amens go, that each one that stays is needed, the marks, the layout,
  the summary and `count`. It didn't check how often each word is drawn.
- **160 larger texts,** of up to 1.5 million words, in several files and on 1 to 9 cores. The sermons
  were those of the first release (d624835) and of the one before this ticket (b580834), from models in
  both formats.
- **Lopsided texts:** one word five million times, five million different words, one word of 50 MB, the
  same text twice and 150 times, and Chinese with no spaces. Sermons of two million words with a limit
  took 4 to 16 s.
- **The largest text,** of 4,294,967,294 bytes, which is learned in 29 s. One byte more is refused as
  "4 GiB or more", though it's a byte short of that.
- **Files:** pipes, hard links, a loop of links, odd names, closed streams and its own output. Also two
  saves at once, a save that's killed or runs out of room, and a text or a model that's overwritten
  while it's read. Each gave a whole version or a refusal.
- **180 damaged models,** which were all refused, and 50,000 forged ones, of which none crashed it.

### For the owner to decide
None of these is a bug by the notes, but each could catch a user out.

1. **With `--max-quote`, a stray Amen can stay, and nothing says so.** The ticket has every one go, with
   every option. `preach --seed 22 --max-quote 7 --trim-amens` prints `at the gates of Swindon. Amen. It
   is better to reap`. Of 2,000 sermons at each limit, that happened to 7% at limits 4 and 5, 3 to 4% at
   3 and 6, and under 1% at the others. It's the open question in NOTES.md. If the Amens are to stay,
   should the summary count them?
2. **Trimming can hide a quotation.** From the text `Lo, the hen is wise. Amen. Go and feed thy newt.`,
   `preach TEXT --opening Lo, -m 12 -w 10 --mark` reports 100% quoted. With `--trim-amens` it prints the
   same passage less its Amen, with no marks and `0 quoted (0%)`. That follows rule 5, but someone who
   uses the figure to avoid copying would be misled.
3. **What ends a sentence decides which Amens go.** The Amen stays after `‘Repent.’”` and `Wait…`, and
   is trimmed from `Sing psalms, hymns, etc. Amen.` Rule 8 fixes where a sermon ends, but trimming could
   have a rule of its own.
4. **`count` drops a bare `--` from a phrase,** as the end of its options, and plain texts often use that
   for a dash. From `Go -- now. Go now. Go now.`, `count MODEL Go -- now.` prints 2, and
   `count MODEL "Go -- now."` prints 1. README.md's example has no quotes.
5. **A model that comes later in a text is learned without warning,** as README.md says.
   `cat more.txt vicar.model | sermon preach -` prints control characters to the terminal.
6. **A text that's still being written can be learned in part,** without warning, if its writer pauses
   for as long as the reading takes. I got a model of the first 5 million words out of 30.
7. **A forged model can give a false count,** as README.md says. Five bytes changed in the model of
   item 4, keeping its checksums, made `count MODEL now.` print 0 or 2 in place of 3.

## 2027-01-07, a second look at the same code (f697da7)
**No bug found.** I looked where the review above didn't.

### What I tried
- **How often each word is drawn:** 118 million draws from 4,000 random texts, against the exact odds
  from a plain scan. That took in first words, fractional memories, `--drift`, openings, barred words
  and the count of backing off. I found no bias.
- **Books from texts of 17 to 140 million words,** with 30 to 25 million different ones, on both sides
  of where a position takes a fourth byte. Each word's context, the limit on quoting the text, and the
  marks matched a scan.
- **`inspect`'s counts** of words and contexts for 3,000 texts, which matched a scan. I didn't check its
  bytes or probes.
- **2,000 texts of odd bytes or real prose,** with NULs, vertical tabs and words that differ only at
  the end. Counts matched a scan, and the words and summaries were those of the first release.
- **The release build,** which gave the same models and books as `stet build`, and again on an emulated
  processor without AVX-512.
- **A gigabyte of text** as one file, a pipe, 252 files and 54,195 files, which all gave the same model.
- **Limited and trimmed books from 12 more repetitive texts** of four million words, such as a litany
  and 29 editions of one work. The slowest took 2.8 s.
- **Odd options and saves:** the ends of each number's range, blank openings, half-read standard input,
  `sample`'s seeds and sizes, 255-byte names, and a private model, which stays private when it's replaced.

### For the owner to decide
The seven above still stand. These aren't bugs by the notes either.

8. **Many texts of just over 4 MB take several times the memory of one.** I cut `slow/load.py`'s prose
   with `split -C 4300000`, and named its first six pieces 120 times each. Learning those 3.1 GB took
   15 GB, and 3.3 GB once they were joined in one file. The model was the same. So a library that's
   within the limit could run out of memory, though I didn't push it that far. `cat` into `learn -`
   avoids most of it, and README.md doesn't say so.
9. **A UTF-16 text is learned without warning, and then nothing matches.** Windows PowerShell's `>`
   writes those. From `Woe unto you. Amen. Go home.` put through `iconv -t UTF-16`, `count MODEL Woe`
   prints 0. No word ends a sentence, so `-w 3` draws 103, and `--trim-amens` trims none. A terminal
   hides the NULs, so the sermon looks nearly right. Should a UTF-16 byte-order mark be refused?
10. **`--mark` can't be told from a text's own « and ».** From `Il a dit «Repentez-vous» et il partit.`,
    `preach TEXT --opening Il -w 1 -m 12 --mark` prints what looks like a marked quotation, and reports
    `0 quoted`.
11. **Appending to a model spoils it.** `learn more.txt -o /dev/stdout >> vicar.model` exits with 0, and
    the model is then refused as damaged. The same command is refused if the file is a text.
12. **With a limit, more cores cost memory and save little time on a large text.** From 300 million
    words, 500,000 of them different, a book at `--max-quote 2` took 46 s and 3.3 GB on one core, and
    41 s and 5.4 GB on four. Without the limit it took 0.4 s and 2.1 GB. README.md warns of the time, but
    not that the memory grows with the cores.
