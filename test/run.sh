#!/bin/sh
# Tests the output and exit codes of the built program, $PROGRAM. It runs in an empty folder.
set -eu

cp "$(dirname "$0")"/../example/* .
"$PROGRAM" loadings.csv tickets.csv --formulas formulas.txt --prices prices.csv --appeal-fee 60 > out
diff report.txt out

"$PROGRAM" --help > out
grep -q usage out

code=0
"$PROGRAM" absent.csv tickets.csv --formulas formulas.txt --prices prices.csv 2> err || code=$?
[ "$code" = 2 ]
grep -q 'absent.csv: no such file or folder' err
