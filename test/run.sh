#!/bin/sh
# Runs the built program, $PROGRAM, on real files in an empty folder.
set -e

printf 'MD,GR\n10,40\n11,40\n12,40\n13,90\n' > log.csv
printf 'MD,INC\n0,60\n20,60\n' > survey.csv
echo '{"cutoffs": [{"curve": "GR", "max": 60}]}' > team.json

"$PROGRAM" log.csv -s survey.csv -c team.json --table -o table.txt
grep -q '^Total  *1\.00$' table.txt

code=0
"$PROGRAM" missing.csv -s survey.csv -c team.json 2> err || code=$?
test "$code" = 2
grep -q 'no such file or folder' err

# An input isn't replaced under another name either.
cp survey.csv kept.csv
ln -s survey.csv link.csv
code=0
"$PROGRAM" log.csv -s survey.csv -c team.json --table -o link.csv 2> err || code=$?
test "$code" = 2
grep -q 'is one of the inputs' err
cmp survey.csv kept.csv
