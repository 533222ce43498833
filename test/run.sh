#!/bin/sh
# Tries the built program, $PROGRAM, on real files and pipes. It runs in an empty folder.
set -eu

echo 'Woe unto you, scribes! Woe unto the world.' > woes
"$PROGRAM" learn woes -o model
test "$("$PROGRAM" count model Woe unto)" = 2

cat woes | "$PROGRAM" learn - -o piped
cmp model piped

# A text is safe from its model however it's named.
cp woes original
ln -s woes link
if "$PROGRAM" learn woes -o link 2> err; then exit 1; fi
grep -q overwrite err
if "$PROGRAM" learn - -o woes < woes 2> err; then exit 1; fi
grep -q overwrite err
cmp woes original
