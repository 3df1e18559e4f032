#!/bin/sh
# Runs the built program on a long made-up night, and with real redirections and links.
set -e

# A mount at the north pole of an airless Earth, whose only errors are IH = 360 and ID = -180. Every
# fiftieth sighting is of the wrong star, and right ascensions cross zero.
awk 'BEGIN {
  print "time,latitude,longitude,pressure,star_ra,star_dec,mount_ra,mount_dec"
  for (i = 1; i <= 20000; i++) {
    ra = i * 137 % 3600 / 10
    dec = 5 + i * 31 % 79
    print "2027-01-06T21:00:00Z,90,0,0," ra "," dec "," (ra + 0.1) % 360 "," dec + 0.05 + (i % 50 ? 0 : 2)
  }
}' > night.csv

"$PROGRAM" night.csv --out mount.model > report
grep -q '^Kept 19600 of 20000 sightings, in 2 rounds' report
test "$(grep -c 'outlier in round 1$' report)" = 400
test "$(grep -v '^#' mount.model | tr '\n' ' ')" = 'IH=360.0 ID=-180.0 CH=0.0 NP=0.0 MA=0.0 ME=0.0 '

head -n 41 night.csv > short.csv
head -n 41 night.csv | "$PROGRAM" - --out mount.model > report
grep -q '^Kept 40 of 40 sightings' report

code=0
"$PROGRAM" - --out short.csv < short.csv 2> error || code=$?
test "$code" = 2
grep -q 'would replace the sightings' error
test "$(wc -l < short.csv)" -eq 41

# A link is the sightings under another name.
ln short.csv hard.csv
ln -s short.csv soft.csv
for name in hard.csv soft.csv; do
  code=0
  "$PROGRAM" short.csv --out "$name" 2> error || code=$?
  test "$code" = 2
  grep -q 'would replace the sightings' error
  head -n 41 night.csv | cmp - "$name"
done

# A pipe hides which file the sightings came from.
code=0
cat short.csv | "$PROGRAM" - --out short.csv 2> error || code=$?
test "$code" = 2
head -n 41 night.csv | cmp - short.csv

# Nor can the tool tell that a compressed file holds them, by any of its names.
gzip < short.csv > short.csv.gz
ln short.csv.gz hard.gz
ln -s short.csv.gz soft.gz
for name in short.csv.gz hard.gz soft.gz; do
  code=0
  gzip -dc short.csv.gz | "$PROGRAM" - --out "$name" > report 2> error || code=$?
  test "$code" = 2
  test ! -s report
  grep -q "\"$name\".*remove it or choose another name" error
  gzip -dc < "$name" | cmp - short.csv
done

# A model can still go to a pipe, which mustn't be read to see what it holds.
mkfifo pipe
cat pipe > piped.model &
"$PROGRAM" short.csv --out pipe > report
wait
cmp piped.model mount.model

# It can go to a device too, or through a link to a model.
"$PROGRAM" short.csv --out /dev/null | cmp - report
sed s/360.0/1/ mount.model > linked.model
ln -s linked.model link
"$PROGRAM" short.csv --out link > report
test -L link
cmp linked.model mount.model

# A standard stream is added to, even if it goes to a file. By its own name, that file is refused.
echo 'Clouds at ten.' > notes
for name in /dev/stdout /dev/fd/1 /proc/self/fd/1; do
  cp notes log
  "$PROGRAM" short.csv --out "$name" >> log
  cat notes mount.model report | cmp - log
done
for name in /dev/stderr /dev/fd/2 /proc/self/fd/2; do
  cp notes log
  "$PROGRAM" short.csv --out "$name" 2>> log > report
  cat notes mount.model | cmp - log
done
cp notes log
code=0
"$PROGRAM" short.csv --out log >> log 2> error || code=$?
test "$code" = 2
cmp notes log

# A report that can't be printed exits with 3. With --out, the model has been saved by then.
for options in '' '--out saved.model'; do
  code=0
  "$PROGRAM" short.csv $options > /dev/full 2> error || code=$?
  test "$code" = 3
  grep -q '^pointing: the report is incomplete: ' error
done
cmp saved.model mount.model

# A poor fit leaves the old model, unless it's allowed. Here every other declination is 6' off.
awk -F, -v OFS=, 'NR > 1 { $8 += NR % 2 ? 0.1 : -0.1 } { print }' short.csv > rough.csv
code=0
"$PROGRAM" rough.csv --out saved.model > report 2> error || code=$?
test "$code" = 1
test ! -s report
grep -q '^pointing: the fit is poor' error
cmp saved.model mount.model
"$PROGRAM" --allow-poor rough.csv --out rough.model > report
test "$(sed -n 3p report)" = 'Warning: this fit is poor.'
test "$(grep -c = rough.model)" = 7

# One star that's centred 20,000 times is more than the other 40 can check.
awk 'BEGIN {
  for (i = 0; i < 20000; i++) {
    printf "2027-01-06T%02d:%02d:%02dZ,90,0,0,10,45,10.1,45.05\n", i / 3600, i / 60 % 60, i % 60
  }
}' | cat short.csv - | "$PROGRAM" - > report
test "$(grep -c "can't check line" report)" = 20000
