#!/bin/sh
# Runs the built program, $PROGRAM, on a small room and on a bad one.
set -eu

printf '0 0\n1200 0\n1200 300\n1000 300\n1000 100\n200 100\n200 300\n0 300\n' > room.txt
"$PROGRAM" room.txt --svg plan.svg > out
grep -qxF 'The whole floor is seen from 2 posts, and that is the minimum.' out
grep -qF 'Post 2 at (1000, 0)' plan.svg

# The same outline gives the same plan, from a pipe too.
cat room.txt | "$PROGRAM" | diff out -

# The pictures leave alone a file that isn't empty and doesn't begin with <svg, even through a link.
cp room.txt measured.txt
ln -s room.txt link.svg
for target in room.txt link.svg; do
  code=0
  "$PROGRAM" --svg "$target" < room.txt > out 2> err || code=$?
  test "$code" = 2
  cmp room.txt measured.txt
done

# Looking at what's there doesn't wait on a pipe.
"$PROGRAM" room.txt --svg /dev/stdout | grep -cF '</svg>' > /dev/null
mkfifo pipe
timeout 20 cat pipe > piped.svg &
timeout 20 "$PROGRAM" room.txt --svg pipe > out
wait
cmp piped.svg plan.svg

# Adding pictures to a stream replaces nothing, whatever file it leads to.
echo 'an earlier line' > log
"$PROGRAM" room.txt --svg /dev/stdout >> log
"$PROGRAM" room.txt --svg /dev/stderr > out 2>> log
test "$(head -n 1 log)" = 'an earlier line'
test "$(grep -cF '</svg>' log)" = 2

code=0
printf '0 0\n4 4\n4 0\n0 4\n' | "$PROGRAM" > out 2> err || code=$?
test "$code" = 1
test ! -s out
grep -qF 'runs into the wall' err
