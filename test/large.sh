#!/bin/sh
# Charts a million readings, in a hole as long as the program allows, with 10,000 survey stations.
set -e

# Of every 100 readings, 51 are sand, which makes a layer that's 5 along the hole and 2.5 thick.
awk 'BEGIN {
  print "MD,GR,RT,RXO,CALI,RHOB,NPHI"
  for (i = 1; i <= 1000000; i++) {
    sand = (i - 1) % 100 <= 50
    printf "%.1f,%d,%d,9,8.5,%s\n", i / 10, sand ? 30 : 140 + i % 20, 1990 + i % 20, sand ? "2.2,0.1" : "2.6,0.5"
  }
}' > log.csv
awk 'BEGIN { print "MD,INC,AZI"; for (i = 0; i <= 10000; i++) print i * 10 ",60,45" }' > survey.csv

"$PROGRAM" log.csv -s survey.csv -c "$(dirname "$0")/../example/team.json" -o chart.svg
grep -q '>Total 25000.00 m in 10,000 qualifying layers<' chart.svg
test "$(tail -n 1 chart.svg)" = '</svg>'

# A top at every meter of the hole cuts each layer into several zones.
awk 'BEGIN { print "NAME,MD"; for (i = 0; i < 100000; i++) print "Zone " i "," i }' > tops.csv
"$PROGRAM" log.csv -s survey.csv -c "$(dirname "$0")/../example/team.json" --tops tops.csv --zones > zones.csv
test "$(tail -n 1 zones.csv)" = 'log.csv,Total,0.00,50000.00,50000.00,49999.95,25000.00,0.500,0.1000,30.0000'
test "$(wc -l < zones.csv)" -eq 100002

# One zone that's a slice of the last layer, and one that has all but the ends of the well.
"$PROGRAM" log.csv -s survey.csv -c "$(dirname "$0")/../example/team.json" --tops tops.csv --only 'zone 99992' --table > table.txt
test "$(sed -n 2p table.txt | tr -s ' ')" = '10000 99992.00 99993.00 49996.00 49996.50 0.50'
printf 'NAME,MD\nMost,2\nRest,99992\n' > two.csv
"$PROGRAM" log.csv -s survey.csv -c "$(dirname "$0")/../example/team.json" --tops two.csv --only most -o chart.svg
grep -q '>Total 24997.50 m in 10,000 qualifying layers<' chart.svg

# The same length of unbroken sand, in a hole that rises and falls ever further. Each swing passes
# over all of the depths before it, so most readings are left out, but it's all one layer.
awk 'BEGIN {
  print "MD,GR,RT,RXO,CALI,RHOB,NPHI"
  for (i = 1; i <= 1000000; i++) printf "%.1f,30,1990,9,8.5,2.2,0.1\n", i / 10
}' > log.csv
awk 'BEGIN {
  print "MD,INC,AZI"
  for (i = 0; i <= 10000; i++) print i * 10 "," 90 + (i % 2 ? (i % 4 - 2) * i / 200 : 0) ",45"
}' > survey.csv

"$PROGRAM" log.csv -s survey.csv -c "$(dirname "$0")/../example/team.json" -o chart.svg 2> err
grep -q 'climbs' err
grep -q ' m in 1 qualifying layer<' chart.svg

"$PROGRAM" log.csv -s survey.csv -c "$(dirname "$0")/../example/team.json" --tops tops.csv -o chart.svg 2> err
test "$(grep -c 'note: The top "Zone [0-9]*" is shallower' err)" = 1
test "$(grep -c '>Zone 99999<' chart.svg)" = 2
