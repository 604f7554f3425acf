#!/bin/sh
# Tries the built program, $PROGRAM, on the sample files.
set -eu
sample=$(dirname "$0")/../sample

"$PROGRAM" report -l "$sample/log.adi" -c "$sample/confirmations.adi" \
  -t "$sample/territories.csv" -a "$sample/awards.json" > out
diff "$sample/report.txt" out

"$PROGRAM" locate dl/w1aw/p --on 2024-03-01 -t "$sample/territories.csv" > out
echo 'DL/W1AW/P: Germany (prefix DL)' | diff - out

code=0
"$PROGRAM" locate W1AW --on 2024-03-01 -t missing 2> err || code=$?
test "$code" = 2
echo 'credits: missing: no such file or folder' | diff - err

# A report that couldn't be written isn't a success.
if [ -w /dev/full ]; then
  code=0
  "$PROGRAM" locate W1AW --on 2024-03-01 -t "$sample/territories.csv" > /dev/full 2> err || code=$?
  test "$code" = 3
  grep -q '^credits: the output is incomplete' err
fi
