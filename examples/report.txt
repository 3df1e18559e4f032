Kept 18 of 20 sightings, in 2 rounds. Angles are in arcseconds.
RMS miss: 411.5 without the model, and 8.6 with it.

Term   Value  Uncertainty  Meaning
IH     311.4          2.2  index error in hour angle
ID    -237.8          2.8  index error in declination
CH      93.7          2.6  collimation error
NP     -53.0          4.7  axes not perpendicular
MA     178.0          3.5  polar axis east of the north pole
ME    -421.2          2.2  polar axis below the north pole

Line  Star        Altitude   East  North  Total  Verdict
   2  Capella        75.1°     -3     -2      3  kept
   3  Betelgeuse     39.7°     -5     -6      7  kept
   4  Rigel          28.3°     -6      4      8  kept
   5  Aldebaran      54.5°      6      9     11  kept
   6  Sirius         13.8°      2     -1      3  kept
   7  Procyon        27.1°     -1     -7      7  kept
   8  Pollux         44.8°     -4      0      4  kept
   9  Castor         49.8°  -1244  -1076   1645  outlier in round 1
  10  Mirfak         80.4°      6      7     10  kept
  11  Hamal          51.1°      3      1      3  kept
  12  Alpheratz      37.0°    -14     -4     15  kept
  13  Schedar        56.0°     10     -2     10  kept
  14  Dubhe          41.2°      6      3      7  kept
  15  Polaris        52.0°      1     -8      8  kept
  16  Markab         14.3°     -1     -5      5  kept
  17  Menkar         37.4°      0     -3      3  kept
  18  Alderamin      35.1°      3     16     16  kept
  19  Kochab         37.5°      8     -6     10  kept
  20  Regulus        18.1°      4      8      9  kept
  21  Antares       -63.9°      -      -      -  below the horizon
