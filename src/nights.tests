// Nights that the owner sent in, with what the tool should print for them.

// The only star on the west of the pier was centred twice, and both times it was 6 arcminutes off.
pub const wrong_twice: Str = """
  star,time,latitude,longitude,star_ra,star_dec,mount_ra,mount_dec,pier
  S0,2027-01-06T20:03:35Z,45,0,29.74719,-17.95900,29.90259,-17.75781,east
  S1,2027-01-06T20:07:05Z,45,0,317.11120,30.89585,317.18850,30.93658,east
  S2,2027-01-06T20:08:30Z,45,0,292.75639,44.17791,292.83630,44.18662,east
  S3,2027-01-06T20:11:51Z,45,0,341.25805,37.15025,341.29311,37.22683,east
  S4,2027-01-06T20:15:29Z,45,0,354.12845,-3.83161,354.27981,-3.70797,east
  S5,2027-01-06T20:17:47Z,45,0,329.80777,31.30321,329.86374,31.36338,east
  S6,2027-01-06T20:21:32Z,45,0,324.50621,43.47143,324.53045,43.50465,east
  S7,2027-01-06T20:23:14Z,45,0,358.61812,17.74455,358.70012,17.86170,east
  S8,2027-01-06T20:26:12Z,45,0,37.75096,-21.14732,37.91187,-20.93736,east
  S9,2027-01-06T20:29:36Z,45,0,329.13168,31.48014,329.19462,31.53147,east
  S10,2027-01-06T20:32:23Z,45,0,339.45808,37.90481,339.49537,37.96963,east
  S11,2027-01-06T20:33:38Z,45,0,42.82844,13.45194,42.92119,13.63955,east
  Twice,2027-01-06T21:00:00Z,45,0,92.10221,26.40033,92.05211,26.46135,west
  Twice,2027-01-06T21:04:00Z,45,0,92.10221,26.40033,92.05505,26.46677,west
  """

pub const wrong_twice_printed: Str = """
  Kept 14 of 14 sightings, in 1 round. Angles are in arcseconds.
  RMS miss: 425.7 without the model, and 15.9 with it.

  Warning: the other sightings can't check line 14.
  Warning: the other sightings can't check line 15.
  A wrong star there could spoil the model. Take more nearby, on that side of the pier.

  Term   Value  Uncertainty  Meaning
  IH     102.5          6.2  index error in hour angle
  ID    -248.1          8.8  index error in declination
  CH     289.3          7.4  collimation error
  NP     -96.1         11.5  axes not perpendicular
  MA     186.9         10.6  polar axis east of the north pole
  ME    -429.1          5.9  polar axis below the north pole

  Line  Star   Altitude  East  North  Total  Verdict
     2  S0        25.1°    -8     -3      9  kept
     3  S1        20.7°    10    -12     16  kept
     4  S2        15.9°   -14    -18     23  kept
     5  S3        39.7°     8      1      8  kept
     6  S4        20.4°    14    -15     21  kept
     7  S5        27.6°   -11     13     17  kept
     8  S6        30.8°   -16    -21     26  kept
     9  S7        38.1°     7     14     16  kept
    10  S8        22.5°   -12     -1     12  kept
    11  S9        25.3°     0      1      1  kept
    12  S10       35.5°     8      8     11  kept
    13  S11       56.9°    11      7     13  kept
    14  Twice     59.1°    -7    -22     23  kept
    15  Twice     59.7°     4     -4      6  kept

  # Pointing model, in arcseconds. True position = mount reading + corrections.
  IH=102.5
  ID=-248.1
  CH=289.3
  NP=-96.1
  MA=186.9
  ME=-429.1
  """

// Here the star that was centred twice has five others on its side of the pier.
pub const checked_twice: Str = """
  star,time,latitude,longitude,star_ra,star_dec,mount_ra,mount_dec,pier
  S0,2027-01-06T20:02:17Z,45,0,42.68526,-10.96047,42.81157,-10.75648,east
  S1,2027-01-06T20:03:54Z,45,0,333.28742,11.75950,333.40675,11.84702,east
  S2,2027-01-06T20:06:56Z,45,0,259.22586,68.94129,259.34306,68.91447,east
  S3,2027-01-06T20:09:21Z,45,0,8.23271,41.00513,8.25211,41.13435,east
  S4,2027-01-06T20:12:41Z,45,0,30.89507,24.40116,30.97229,24.57498,east
  S5,2027-01-06T20:14:04Z,45,0,32.69522,-25.13076,32.87112,-24.91937,east
  S6,2027-01-06T20:15:52Z,45,0,22.91492,-24.79299,23.10380,-24.59166,east
  T0,2027-01-06T20:03:59Z,45,0,49.81438,16.40312,49.85966,16.46208,west
  T1,2027-01-06T20:05:47Z,45,0,52.50164,15.08755,52.55275,15.15566,west
  T2,2027-01-06T20:06:56Z,45,0,94.65946,73.95259,94.85162,73.99548,west
  T3,2027-01-06T20:08:11Z,45,0,55.69908,27.02058,55.74406,27.08143,west
  T4,2027-01-06T20:11:36Z,45,0,99.99979,27.59357,100.07908,27.65273,west
  Twice,2027-01-06T21:00:00Z,45,0,110.04204,8.48306,110.09768,8.54756,west
  Twice,2027-01-06T21:04:00Z,45,0,110.04204,8.48306,110.09641,8.55401,west
  """

pub const checked_twice_printed: Str = """
  Kept 14 of 14 sightings, in 1 round. Angles are in arcseconds.
  RMS miss: 479.2 without the model, and 11.8 with it.

  Term   Value  Uncertainty  Meaning
  IH     310.6          3.1  index error in hour angle
  ID    -241.0          3.7  index error in declination
  CH      97.3          3.3  collimation error
  NP     -54.4          6.6  axes not perpendicular
  MA     178.3          5.7  polar axis east of the north pole
  ME    -424.2          3.0  polar axis below the north pole

  Line  Star   Altitude  East  North  Total  Verdict
     2  S0        33.9°   -11     -7     12  kept
     3  S1        19.7°     2     11     11  kept
     4  S2        26.3°     7      6      9  kept
     5  S3        60.6°    -6      4      7  kept
     6  S4        64.5°     6     14     15  kept
     7  S5        18.2°     8    -11     13  kept
     8  S6        15.9°    -2     -8      8  kept
     9  T0        61.3°   -13    -12     18  kept
    10  T1        59.8°     2     13     13  kept
    11  T2        54.4°     9     -4     10  kept
    12  T3        71.1°     1     -4      4  kept
    13  T4        46.3°    -4     13     14  kept
    14  Twice     34.4°     8     -8     11  kept
    15  Twice     35.0°     2     12     13  kept

  # Pointing model, in arcseconds. True position = mount reading + corrections.
  IH=310.6
  ID=-241.0
  CH=97.3
  NP=-54.4
  MA=178.3
  ME=-424.2
  """
