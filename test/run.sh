#!/bin/sh
# Runs the built program, $PROGRAM, on a real file. It starts in an empty folder.
set -eu

cat > piece.py <<'PYTHON'
open("was_run", "w").close()
trail = []
while True:
    trail.append(1)
PYTHON
cp piece.py original

code=0
"$PROGRAM" piece.py --fps 1 --visitors 0 --opens 2027-05-08 --closes 2027-05-09 > out || code=$?
test "$code" = 1
grep -qF 'about 172,800 items at closing' out

# The artist's program is only read.
test ! -e was_run
cmp piece.py original
