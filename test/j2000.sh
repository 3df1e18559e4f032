#!/bin/sh
# Gives the built program long files in J2000, and the same ones converted by this script.
set -e

# Sightings from the north pole of an airless Earth, over 50 years, by a mount whose only errors are
# IH = 360 and ID = -180. No two are of one star, and the last has a declination of 90 in J2000.
awk -v count=20000 '
  function turn(x, y, by) { u = x * cos(by) - y * sin(by); v = x * sin(by) + y * cos(by) }
  function in_degrees(arcseconds) { return sprintf("%.6f", arcseconds / 3600) }
  BEGIN {
    arcsecond = atan2(0, -1) / 648000
    header = "time,latitude,longitude,pressure,star_ra,star_dec,mount_ra,mount_dec"
    print header ",equinox" > "j2000.csv"
    print header > "converted.csv"
    for (i = 1; i <= count; i++) {
      leaps = i % 13 - 3  # Four years are 1,461 days.
      t = leaps * 1461 / 36525
      ra = i * 137507 % 1296000
      dec = i < count ? 18000 + i * 7919 % 300000 : 324000
      turn(cos(dec * arcsecond), 0, ra * arcsecond)
      turn(u, v, (2306.2181 * t + 0.30188 * t^2 + 0.017998 * t^3) * arcsecond)
      b = v
      turn(u, sin(dec * arcsecond), (2004.3109 * t - 0.42665 * t^2 - 0.041833 * t^3) * arcsecond)
      c = v
      turn(u, b, (2306.2181 * t + 1.09468 * t^2 + 0.018203 * t^3) * arcsecond)
      ra_now = int(atan2(v, u) / arcsecond + 1296000.5) % 1296000
      dec_now = int(atan2(c, sqrt(u * u + v * v)) / arcsecond + 0.5)
      site = (2000 + 4 * leaps) "-01-01T12:00:00Z,90,0,0,"
      reading = "," in_degrees((ra_now + 360) % 1296000) "," in_degrees(dec_now + 180)
      print site in_degrees(ra) "," in_degrees(dec) reading ",J2000" > "j2000.csv"
      print site in_degrees(ra_now) "," in_degrees(dec_now) reading > "converted.csv"
    }
  }
'

"$PROGRAM" j2000.csv --out mount.model > report
grep -q '^Kept 20000 of 20000 sightings, in 1 round' report
test "$(grep -v '^#' mount.model | tr '\n' ' ')" = 'IH=360.0 ID=-180.0 CH=0.0 NP=0.0 MA=0.0 ME=0.0 '
"$PROGRAM" converted.csv --out converted.model | cmp - report

# As targets, each is sent to the reading that it has.
"$PROGRAM" j2000.csv --aim mount.model > answers.csv
test "$(grep -c ',0,aimed$' answers.csv)" = 20000
"$PROGRAM" converted.csv --aim mount.model | cmp - answers.csv
