#!/bin/sh
# Runs the built program on a long made-up night, and with real redirections and links.
set -e

# A mount at the north pole of an airless Earth, whose only errors are IH = 360 and ID = -180. Every
# fiftieth sighting is of the wrong star, and right ascensions cross zero.
awk 'BEGIN {
  print "time,latitude,longitude,pressure,star_ra,star_dec,mount_ra,mount_dec"
  for (i = 1; i <= 20000; i++) {
    ra = i * 137 % 3600 / 10
    dec = 5 + i * 31 % 79
    print "2027-01-06T21:00:00Z,90,0,0," ra "," dec "," (ra + 0.1) % 360 "," dec + 0.05 + (i % 50 ? 0 : 2)
  }
}' > night.csv

"$PROGRAM" night.csv --out mount.model > report
grep -q '^Kept 19600 of 20000 sightings, in 2 rounds' report
test "$(grep -c 'outlier in round 1$' report)" = 400
test "$(grep -v '^#' mount.model | tr '\n' ' ')" = 'IH=360.0 ID=-180.0 CH=0.0 NP=0.0 MA=0.0 ME=0.0 '

head -n 41 night.csv > short.csv
head -n 41 night.csv | "$PROGRAM" - --out mount.model > report
grep -q '^Kept 40 of 40 sightings' report

code=0
"$PROGRAM" - --out short.csv < short.csv 2> error || code=$?
test "$code" = 2
grep -q 'would replace the sightings' error
test "$(wc -l < short.csv)" -eq 41

# A link is the sightings under another name.
ln short.csv hard.csv
ln -s short.csv soft.csv
for name in hard.csv soft.csv; do
  code=0
  "$PROGRAM" short.csv --out "$name" 2> error || code=$?
  test "$code" = 2
  grep -q 'would replace the sightings' error
  head -n 41 night.csv | cmp - "$name"
done

# A pipe hides which file the sightings came from.
code=0
cat short.csv | "$PROGRAM" - --out short.csv 2> error || code=$?
test "$code" = 2
head -n 41 night.csv | cmp - short.csv

# A model can still go to a pipe, which mustn't be read to see what it holds.
mkfifo pipe
cat pipe > piped.model &
"$PROGRAM" short.csv --out pipe > report
wait
cmp piped.model mount.model

# A report that can't be printed exits with 3. With --out, the model has been saved by then.
for options in '' '--out saved.model'; do
  code=0
  "$PROGRAM" short.csv $options > /dev/full 2> error || code=$?
  test "$code" = 3
  grep -q '^pointing: the report is incomplete: ' error
done
cmp saved.model mount.model
