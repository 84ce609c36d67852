#!/bin/sh
# Runs the built program, $PROGRAM, on the example files.
. "$(dirname "$0")/helpers.sh"

"$PROGRAM" "$examples/tables.json" "$examples/study.json" > report
diff "$examples/report.txt" report

# README.md shows how that report starts.
sed -n '/^```text$/,/^```$/{/^```/!p;}' "$project/README.md" > shown
[ -s shown ]
head -n "$(wc -l < shown)" report | diff shown -

code=0
"$PROGRAM" "$examples/study.json" "$examples/tables.json" > report 2> errors || code=$?
[ "$code" = 1 ]
[ ! -s report ]
grep -q 'study.json' errors

# A report that couldn't be written mustn't pass for a whole one.
if [ -w /dev/full ]; then
  code=0
  "$PROGRAM" "$examples/tables.json" "$examples/study.json" > /dev/full 2> errors || code=$?
  [ "$code" = 3 ]
  grep -q 'the output is incomplete' errors
fi
