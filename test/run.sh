#!/bin/sh
# Tests the output and exit codes of the built program, $PROGRAM. It runs in an empty folder.
set -eu

example=$(dirname "$0")/../example
"$PROGRAM" "$example" --on 2027-01-07 > out
diff "$example/report.txt" out

"$PROGRAM" --help | grep -q usage

code=0
"$PROGRAM" missing 2> err || code=$?
test "$code" = 2
grep -q 'no such file or folder' err

# A broken link isn't an optional file that was left out.
cp -r "$example" linked
ln -sf gone.csv linked/exceptions.csv
code=0
"$PROGRAM" linked > out 2> err || code=$?
test "$code" = 2
grep -q 'exceptions.csv": no such file or folder' err

# A report that couldn't be written mustn't pass for a complete one.
if [ -c /dev/full ]; then
  code=0
  "$PROGRAM" "$example" > /dev/full 2> err || code=$?
  test "$code" = 3
  grep -q 'the output is incomplete' err
fi
