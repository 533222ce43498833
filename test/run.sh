#!/bin/sh
# Tries the built program, $PROGRAM, on real files and pipes. It runs in an empty folder.
set -eu

echo 'Woe unto you, scribes! Woe unto the world.' > woes
"$PROGRAM" learn woes -o model
test "$("$PROGRAM" count model Woe unto)" = 2

# The real runtime reads the arguments too, for the files that it allows.
echo 'Go -- now. Go now. Go --out --help' | "$PROGRAM" learn - -o dashes
test "$("$PROGRAM" count dashes Go -- now.)" = 1
test "$("$PROGRAM" count -- dashes Go --out --help)" = 1

cat woes | "$PROGRAM" learn - -o piped
cmp model piped
mkfifo named
timeout 10 sh -c 'sleep 0.2; cat woes > named' &
timeout 10 "$PROGRAM" learn named -o piped
cmp model piped

# A model can be printed, or saved through a link, which stays one.
"$PROGRAM" learn woes -o /dev/stdout | cmp - model
"$PROGRAM" learn woes -o /dev/stdout > printed
cmp model printed
ln -s linked pointer
"$PROGRAM" learn woes -o pointer
test -L pointer
cmp model linked

# It isn't appended to another, or written over the start of a longer one.
cp model vicar
if echo Lo. | "$PROGRAM" learn - -o /dev/stdout >> vicar 2> err; then exit 1; fi
grep -q "^sermon: /dev/stdout: it isn't empty" err
if echo Lo. | "$PROGRAM" learn - -o /dev/stdout 1<> vicar 2> err; then exit 1; fi
cmp model vicar

# A text is safe from its model however it's named.
cp woes original
ln -s woes link
if "$PROGRAM" learn woes -o link 2> err; then exit 1; fi
grep -q overwrite err
if "$PROGRAM" learn - -o woes < woes 2> err; then exit 1; fi
grep -q overwrite err
for out in woes link /dev/stdout; do
  if cat woes | "$PROGRAM" learn - -o "$out" >> woes 2> err; then exit 1; fi
  grep -q overwritten err
done
cmp woes original

# So is one that's still being written when the learning starts.
if { sleep 1; cat woes; } | tee late | "$PROGRAM" learn - -o late 2> err; then exit 1; fi
cmp late original

# A model is refused as a text however it arrives, even if its start comes in pieces.
why="it's a model, not a text; preach from it with --model"
refused() {
  name=$1
  shift
  code=0
  "$PROGRAM" "$@" > printed 2> err || code=$?
  test "$code $(cat err)" = "1 sermon: $name: $why"
  test ! -s printed
  test ! -e unsaved
}
refused pointer learn woes pointer -o unsaved
refused 'standard input' preach - < model
cat model | refused /dev/stdin learn /dev/stdin -o /dev/stdout
{ head -c 13 model; sleep 0.2; tail -c +14 model; } | refused 'standard input' preach -

# So is one that's too large to be a text. This file takes no room on the disk.
cp model huge
for size in 4294967295 5G; do
  truncate -s "$size" huge
  refused huge learn huge -o unsaved
  refused 'standard input' preach - < huge
  cat huge | refused 'standard input' preach -
done
rm huge

# The same goes for UTF-16, with its bytes in either order.
why="it's UTF-16; save it as UTF-8"
{ printf '\377'; sleep 0.2; printf '\376W\000'; } | refused 'standard input' preach -
for mark in '\377\376' '\376\377'; do
  printf "$mark" > wide
  for size in 2 5M 4294967295 5G; do
    truncate -s "$size" wide
    refused wide learn woes wide -o unsaved
    refused 'standard input' preach - < wide
    cat wide | refused 'standard input' preach -
  done
done
rm wide

# An answer that can't be printed is an error like any other.
for command in 'count model Woe' 'inspect model' 'preach woes' sample 'learn woes -o /dev/stdout'; do
  code=0
  "$PROGRAM" $command > /dev/full 2> err || code=$?
  test "$code $(cat err)" = '1 sermon: standard output: the disk is full'
done

# A text needn't be UTF-8, and nor need the words that are looked up in it.
printf 'Caf\351 society is vanity.' | "$PROGRAM" learn - -o latin
word=$(printf 'Caf\351')
test "$("$PROGRAM" count latin "$word")" = 1
test "$("$PROGRAM" preach --model latin -q -w 1 --opening "$word" | head -1)" = "$word society is vanity."

# With no text, it preaches from the sample, which has 200,000 words.
"$PROGRAM" sample > sample
"$PROGRAM" sample --words 200000 --seed 1 | cmp - sample
"$PROGRAM" preach sample --seed 1 --quiet > expected
"$PROGRAM" preach --seed 1 --quiet | cmp - expected
