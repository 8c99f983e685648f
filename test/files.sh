#!/bin/sh
# Tries the built program, $PROGRAM, on real links and pipes. It runs in an empty folder.
set -eu

echo '<DL><DT><A HREF="https://a.example/" TAGS="x">A</A></DL>' > export.html
cp export.html original.html
ln -s export.html soft.html
ln export.html hard.html

for name in soft.html hard.html "$PWD/export.html"; do
  code=0
  "$PROGRAM" export.html --out "$name" --report lost.csv 2> err || code=$?
  test "$code" = 2
  grep -qF 'would overwrite an export' err
  cmp export.html original.html
done

echo 'top: x' > hints.txt
ln -s hints.txt soft.txt
ln hints.txt hard.txt
for name in soft.txt hard.txt; do
  code=0
  "$PROGRAM" export.html --out saved.html --report "$name" --hints hints.txt 2> err || code=$?
  test "$code" = 2
  grep -qF 'would overwrite the hints file' err
  test "$(cat hints.txt)" = 'top: x'
done

ln -s new.csv dangling.html
code=0
"$PROGRAM" export.html --out dangling.html --report new.csv 2> err || code=$?
test "$code" = 2
grep -qF 'name the same file' err
grep -qF 'tag,folder' new.csv

"$PROGRAM" export.html --out saved.html --report lost.csv 2> err
cat export.html | "$PROGRAM" /dev/stdin --out /dev/stdout --report lost.csv 2> err | cat > piped.html
cmp saved.html piped.html

echo 'same: y, x' | "$PROGRAM" export.html -o saved.html -r lost.csv --hints /dev/stdin 2> err
grep -qF 'TAGS="y"' saved.html
