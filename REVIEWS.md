# Reviews

## 2027-01-07, after `--trim-amens` (a6af99e)
**No bug found.**

### What I tried
- **27,000 random small texts and commands,** mixing openings, memories, `--drift`, `--mark`,
  `--max-quote` and `--trim-amens`, against a separate checker. It checked each word's context, the
  limit, where sermons end, which Amens go, that each one that stays is needed, the marks, the layout,
  the summary and `count`. It didn't check how often each word is drawn.
- **160 larger texts,** of up to 1.5 million words, in several files and on 1 to 9 cores. The sermons
  were those of the first release (d624835) and of the one before this ticket (b580834), from models in
  both formats.
- **Lopsided texts:** one word five million times, five million different words, one word of 50 MB, the
  same text twice and 150 times, and Chinese with no spaces. Sermons of two million words with a limit
  took 4 to 16 s.
- **The largest text,** of 4,294,967,294 bytes, which is learned in 29 s. One byte more is refused as
  "4 GiB or more", though it's a byte short of that.
- **Files:** pipes, hard links, a loop of links, odd names, closed streams and its own output. Also two
  saves at once, a save that's killed or runs out of room, and a text or a model that's overwritten
  while it's read. Each gave a whole version or a refusal.
- **180 damaged models,** which were all refused, and 50,000 forged ones, of which none crashed it.

### For the owner to decide
None of these is a bug by the notes, but each could catch a user out.

1. **With `--max-quote`, a stray Amen can stay, and nothing says so.** The ticket has every one go, with
   every option. `preach --seed 22 --max-quote 7 --trim-amens` prints `at the gates of Swindon. Amen. It
   is better to reap`. Of 2,000 sermons at each limit, that happened to 7% at limits 4 and 5, 3 to 4% at
   3 and 6, and under 1% at the others. It's the open question in NOTES.md. If the Amens are to stay,
   should the summary count them?
2. **Trimming can hide a quotation.** From the text `Lo, the hen is wise. Amen. Go and feed thy newt.`,
   `preach TEXT --opening Lo, -m 12 -w 10 --mark` reports 100% quoted. With `--trim-amens` it prints the
   same passage less its Amen, with no marks and `0 quoted (0%)`. That follows rule 5, but someone who
   uses the figure to avoid copying would be misled.
3. **What ends a sentence decides which Amens go.** The Amen stays after `‘Repent.’”` and `Wait…`, and
   is trimmed from `Sing psalms, hymns, etc. Amen.` Rule 8 fixes where a sermon ends, but trimming could
   have a rule of its own.
4. **`count` drops a bare `--` from a phrase,** as the end of its options, and plain texts often use that
   for a dash. From `Go -- now. Go now. Go now.`, `count MODEL Go -- now.` prints 2, and
   `count MODEL "Go -- now."` prints 1. README.md's example has no quotes.
5. **A model that comes later in a text is learned without warning,** as README.md says.
   `cat more.txt vicar.model | sermon preach -` prints control characters to the terminal.
6. **A text that's still being written can be learned in part,** without warning, if its writer pauses
   for as long as the reading takes. I got a model of the first 5 million words out of 30.
7. **A forged model can give a false count,** as README.md says. Five bytes changed in the model of
   item 4, keeping its checksums, made `count MODEL now.` print 0 or 2 in place of 3.
