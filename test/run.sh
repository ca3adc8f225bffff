#!/bin/sh
# Runs the built program, $PROGRAM, on a small room.
set -eu

printf '0 0\n600 0\n600 200\n200 200\n200 500\n0 500\n' > ell.txt
"$PROGRAM" ell.txt > out
grep -qF 'The room has 6 corners' out
