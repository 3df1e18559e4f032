#!/bin/sh
# Aims the built program at a long list of targets, and with real pipes and redirections.
set -e

printf 'IH=-431200.5\nID=52000\nCH=640.2\nNP=-310\nMA=2900.7\nME=-1800\n' > mount.model
cp mount.model saved.model

# The targets are all over the sky, so about half of them are below the horizon.
awk 'BEGIN {
  print "time,latitude,longitude,star_ra,star_dec,pier"
  for (i = 1; i <= 100000; i++) {
    print "2027-01-07T21:00:00Z,51.48,-2.59," i * 137 % 36000 / 100 "," i * 31 % 1801 / 10 - 90 ",auto"
  }
}' > targets.csv

code=0
"$PROGRAM" --aim mount.model - < targets.csv > answers.csv 2> error || code=$?
test "$code" = 1
test ! -s error
test "$(wc -l < answers.csv)" -eq 100001
for verdict in aimed 'below the horizon' 'out of reach'; do grep -q ",$verdict\$" answers.csv; done

# Each position that's given back as a reading is on its star, and gets the same answer again.
paste -d, targets.csv answers.csv | awk -F, -v OFS=, '
  NR == 1 || $14 == "aimed" { print $1, $2, $3, $4, $5, $10, $11, $12 }
' > centred.csv
"$PROGRAM" centred.csv --aim mount.model > checked.csv
test "$(sed 1d checked.csv | grep -cv ',[01],aimed$')" = 0
cut -d, -f6-8 centred.csv > given
cut -d, -f4-6 checked.csv | cmp - given

# Lost output outranks a target that isn't aimed.
code=0
"$PROGRAM" targets.csv --aim mount.model > /dev/full 2> error || code=$?
test "$code" = 3
grep -q '^pointing: the report is incomplete: ' error
{ "$PROGRAM" targets.csv --aim mount.model || echo $? > code; } | head -n 1 > /dev/null
test "$(cat code)" = 141

cmp mount.model saved.model
