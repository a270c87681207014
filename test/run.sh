#!/bin/sh
# Tests the output and exit codes of the built program, $PROGRAM. It runs in an empty folder.
set -eu

"$PROGRAM" --help | grep -q usage

code=0
"$PROGRAM" absent.csv absent.csv --formulas absent.txt --prices absent.csv 2> err || code=$?
[ "$code" = 2 ]
grep -q 'absent.csv: no such file or folder' err
