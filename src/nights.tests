// Nights that the owner sent in, with what the tool should print for them.
//
// - A `_report` is the report alone, which is all that's printed with --out.
// - A `_printed` is what's printed without --out: the report, a blank line and the model file.
// - A `_rows` has no header, and goes after `east_only`.

// The only star on the west of the pier was centred twice, and both times it was 6 arcminutes off.
pub const wrong_twice: Str = """
  star,time,latitude,longitude,star_ra,star_dec,mount_ra,mount_dec,pier
  S0,2027-01-06T20:03:35Z,45,0,29.74719,-17.95900,29.90259,-17.75781,east
  S1,2027-01-06T20:07:05Z,45,0,317.11120,30.89585,317.18850,30.93658,east
  S2,2027-01-06T20:08:30Z,45,0,292.75639,44.17791,292.83630,44.18662,east
  S3,2027-01-06T20:11:51Z,45,0,341.25805,37.15025,341.29311,37.22683,east
  S4,2027-01-06T20:15:29Z,45,0,354.12845,-3.83161,354.27981,-3.70797,east
  S5,2027-01-06T20:17:47Z,45,0,329.80777,31.30321,329.86374,31.36338,east
  S6,2027-01-06T20:21:32Z,45,0,324.50621,43.47143,324.53045,43.50465,east
  S7,2027-01-06T20:23:14Z,45,0,358.61812,17.74455,358.70012,17.86170,east
  S8,2027-01-06T20:26:12Z,45,0,37.75096,-21.14732,37.91187,-20.93736,east
  S9,2027-01-06T20:29:36Z,45,0,329.13168,31.48014,329.19462,31.53147,east
  S10,2027-01-06T20:32:23Z,45,0,339.45808,37.90481,339.49537,37.96963,east
  S11,2027-01-06T20:33:38Z,45,0,42.82844,13.45194,42.92119,13.63955,east
  Twice,2027-01-06T21:00:00Z,45,0,92.10221,26.40033,92.05211,26.46135,west
  Twice,2027-01-06T21:04:00Z,45,0,92.10221,26.40033,92.05505,26.46677,west
  """

pub const wrong_twice_printed: Str = """
  Kept 14 of 14 sightings, in 1 round. Angles are in arcseconds.
  RMS miss: 425.7 without the model, and 15.9 with it.

  Warning: the other sightings can't check line 14.
  Warning: the other sightings can't check line 15.
  A wrong star there could spoil the model. Take more nearby, on that side of the pier.

  Term   Value  Uncertainty  Meaning
  IH     102.5          6.2  index error in hour angle
  ID    -248.1          8.8  index error in declination
  CH     289.3          7.4  collimation error
  NP     -96.1         11.5  axes not perpendicular
  MA     186.9         10.6  polar axis east of the north pole
  ME    -429.1          5.9  polar axis below the north pole

  Line  Star   Altitude  East  North  Total  Verdict
     2  S0        25.1°    -8     -3      9  kept
     3  S1        20.7°    10    -12     16  kept
     4  S2        15.9°   -14    -18     23  kept
     5  S3        39.7°     8      1      8  kept
     6  S4        20.4°    14    -15     21  kept
     7  S5        27.6°   -11     13     17  kept
     8  S6        30.8°   -16    -21     26  kept
     9  S7        38.1°     7     14     16  kept
    10  S8        22.5°   -12     -1     12  kept
    11  S9        25.3°     0      1      1  kept
    12  S10       35.5°     8      8     11  kept
    13  S11       56.9°    11      7     13  kept
    14  Twice     59.1°    -7    -22     23  kept
    15  Twice     59.7°     4     -4      6  kept

  # Pointing model, in arcseconds. True position = mount reading + corrections.
  IH=102.5
  ID=-248.1
  CH=289.3
  NP=-96.1
  MA=186.9
  ME=-429.1
  """

// Here the star that was centred twice has five others on its side of the pier.
pub const checked_twice: Str = """
  star,time,latitude,longitude,star_ra,star_dec,mount_ra,mount_dec,pier
  S0,2027-01-06T20:02:17Z,45,0,42.68526,-10.96047,42.81157,-10.75648,east
  S1,2027-01-06T20:03:54Z,45,0,333.28742,11.75950,333.40675,11.84702,east
  S2,2027-01-06T20:06:56Z,45,0,259.22586,68.94129,259.34306,68.91447,east
  S3,2027-01-06T20:09:21Z,45,0,8.23271,41.00513,8.25211,41.13435,east
  S4,2027-01-06T20:12:41Z,45,0,30.89507,24.40116,30.97229,24.57498,east
  S5,2027-01-06T20:14:04Z,45,0,32.69522,-25.13076,32.87112,-24.91937,east
  S6,2027-01-06T20:15:52Z,45,0,22.91492,-24.79299,23.10380,-24.59166,east
  T0,2027-01-06T20:03:59Z,45,0,49.81438,16.40312,49.85966,16.46208,west
  T1,2027-01-06T20:05:47Z,45,0,52.50164,15.08755,52.55275,15.15566,west
  T2,2027-01-06T20:06:56Z,45,0,94.65946,73.95259,94.85162,73.99548,west
  T3,2027-01-06T20:08:11Z,45,0,55.69908,27.02058,55.74406,27.08143,west
  T4,2027-01-06T20:11:36Z,45,0,99.99979,27.59357,100.07908,27.65273,west
  Twice,2027-01-06T21:00:00Z,45,0,110.04204,8.48306,110.09768,8.54756,west
  Twice,2027-01-06T21:04:00Z,45,0,110.04204,8.48306,110.09641,8.55401,west
  """

pub const checked_twice_printed: Str = """
  Kept 14 of 14 sightings, in 1 round. Angles are in arcseconds.
  RMS miss: 479.2 without the model, and 11.8 with it.

  Term   Value  Uncertainty  Meaning
  IH     310.6          3.1  index error in hour angle
  ID    -241.0          3.7  index error in declination
  CH      97.3          3.3  collimation error
  NP     -54.4          6.6  axes not perpendicular
  MA     178.3          5.7  polar axis east of the north pole
  ME    -424.2          3.0  polar axis below the north pole

  Line  Star   Altitude  East  North  Total  Verdict
     2  S0        33.9°   -11     -7     12  kept
     3  S1        19.7°     2     11     11  kept
     4  S2        26.3°     7      6      9  kept
     5  S3        60.6°    -6      4      7  kept
     6  S4        64.5°     6     14     15  kept
     7  S5        18.2°     8    -11     13  kept
     8  S6        15.9°    -2     -8      8  kept
     9  T0        61.3°   -13    -12     18  kept
    10  T1        59.8°     2     13     13  kept
    11  T2        54.4°     9     -4     10  kept
    12  T3        71.1°     1     -4      4  kept
    13  T4        46.3°    -4     13     14  kept
    14  Twice     34.4°     8     -8     11  kept
    15  Twice     35.0°     2     12     13  kept

  # Pointing model, in arcseconds. True position = mount reading + corrections.
  IH=310.6
  ID=-241.0
  CH=97.3
  NP=-54.4
  MA=178.3
  ME=-424.2
  """

// The example without its pier column, and with --allow-poor.
pub const no_pier_printed: Str = """
  Kept 18 of 20 sightings, in 2 rounds. Angles are in arcseconds.
  RMS miss: 411.5 without the model, and 144.4 with it.
  Warning: this fit is poor.

  Term   Value  Uncertainty  Meaning
  IH     276.3        184.4  index error in hour angle
  ID      13.4         33.3  index error in declination
  CH     -25.4        196.7  collimation error
  NP       8.9        137.7  axes not perpendicular
  MA     -71.5         33.6  polar axis east of the north pole
  ME    -409.0         40.3  polar axis below the north pole

  Line  Star        Altitude   East  North  Total  Verdict
     2  Capella        75.1°   -179   -126    219  kept
     3  Betelgeuse     39.7°    -59    -97    113  kept
     4  Rigel          28.3°    -13   -130    131  kept
     5  Aldebaran      54.5°    -86   -169    190  kept
     6  Sirius         13.8°      9    -59     60  kept
     7  Procyon        27.1°    -43    -29     52  kept
     8  Pollux         44.8°    -87    -20     90  kept
     9  Castor         49.8°  -1342  -1106   1739  outlier in round 1
    10  Mirfak         80.4°    -86    205    223  kept
    11  Hamal          51.1°     45    117    126  kept
    12  Alpheratz      37.0°     51     23     56  kept
    13  Schedar        56.0°    -18     41     44  kept
    14  Dubhe          41.2°     26     25     37  kept
    15  Polaris        52.0°   -138    140    196  kept
    16  Markab         14.3°    129     -2    129  kept
    17  Menkar         37.4°    133    143    195  kept
    18  Alderamin      35.1°    167     35    171  kept
    19  Kochab         37.5°    201   -105    227  kept
    20  Regulus        18.1°    -31     29     42  kept
    21  Antares       -63.9°      -      -      -  below the horizon

  # Pointing model, in arcseconds. True position = mount reading + corrections.
  IH=276.3
  ID=13.4
  CH=-25.4
  NP=8.9
  MA=-71.5
  ME=-409.0
  """

// These stars are from a narrow band of declination.
pub const narrow_band: Str = """
  star,time,latitude,longitude,star_ra,star_dec,mount_ra,mount_dec,pier
  S0,2027-01-06T20:00:00Z,45,0,354.56290,9.35596,354.67029,9.47708,east
  S1,2027-01-06T20:03:00Z,45,0,27.89502,6.67256,27.99872,6.84795,east
  S2,2027-01-06T20:06:00Z,45,0,17.95386,8.23414,18.06325,8.39265,east
  S3,2027-01-06T20:09:00Z,45,0,0.04813,2.65681,0.16824,2.78516,east
  S4,2027-01-06T20:12:00Z,45,0,42.62086,10.07586,42.72472,10.27262,east
  S5,2027-01-06T20:15:00Z,45,0,21.12984,9.34101,21.23239,9.49864,east
  S6,2027-01-06T20:18:00Z,45,0,45.56825,6.17208,45.67169,6.36802,east
  S7,2027-01-06T20:21:00Z,45,0,6.75143,4.00583,6.86822,4.13447,east
  S8,2027-01-06T20:24:00Z,45,0,355.19830,10.73249,355.29958,10.84379,east
  S9,2027-01-06T20:27:00Z,45,0,46.25779,1.97267,46.36828,2.16321,east
  S10,2027-01-06T20:30:00Z,45,0,18.91461,11.10970,19.00800,11.25459,east
  S11,2027-01-06T20:33:00Z,45,0,28.47811,3.88421,28.59252,4.04758,east
  S12,2027-01-06T20:36:00Z,45,0,26.97999,2.00862,27.09647,2.17193,east
  S13,2027-01-06T20:39:00Z,45,0,38.75541,6.09709,38.86241,6.27969,east
  S14,2027-01-06T20:42:00Z,45,0,24.43083,4.04906,24.54316,4.20588,east
  """

// The model leaves an RMS that's printed as 120.0.
pub const at_the_limit: Str = """
  star,time,latitude,longitude,star_ra,star_dec,mount_ra,mount_dec,pier
  S0,2027-01-06T20:03:04Z,45,35.85,314.25048,60.62271,314.33434,60.61108,east
  S1,2027-01-06T20:04:21Z,45,35.85,168.31955,36.88108,168.44283,36.86615,west
  S2,2027-01-06T20:07:53Z,45,35.85,126.24770,-0.55409,126.32410,-0.46765,west
  S3,2027-01-06T20:11:05Z,45,35.85,59.66585,49.95940,59.65537,50.12638,east
  S4,2027-01-06T20:12:57Z,45,35.85,32.41995,39.58150,32.41241,39.71860,east
  S5,2027-01-06T20:15:30Z,45,35.85,89.85030,34.14676,89.86275,34.19730,west
  S6,2027-01-06T20:17:55Z,45,35.85,93.82716,23.34391,93.85122,23.37889,west
  S7,2027-01-06T20:19:02Z,45,35.85,151.15899,44.06446,151.37779,44.09899,west
  S8,2027-01-06T20:20:14Z,45,35.85,310.92834,67.42011,311.02362,67.44100,east
  S9,2027-01-06T20:22:26Z,45,35.85,84.18523,16.62252,84.32218,16.79555,east
  S10,2027-01-06T20:26:05Z,45,35.85,150.04464,3.37927,150.06082,3.47513,west
  S11,2027-01-06T20:27:59Z,45,35.85,161.43140,10.25470,161.49504,10.29727,west
  S12,2027-01-06T20:31:09Z,45,35.85,43.76361,-3.97168,43.92336,-3.85849,east
  S13,2027-01-06T20:33:16Z,45,35.85,123.07853,33.11184,123.12532,33.16316,west
  """

pub const at_the_limit_printed: Str = """
  Kept 14 of 14 sightings, in 1 round. Angles are in arcseconds.
  RMS miss: 432.2 without the model, and 120.0 with it.

  Term   Value  Uncertainty  Meaning
  IH     360.8         34.8  index error in hour angle
  ID    -302.2         43.8  index error in declination
  CH     141.0         48.5  collimation error
  NP    -143.7         90.9  axes not perpendicular
  MA     243.6         56.5  polar axis east of the north pole
  ME    -414.2         36.3  polar axis below the north pole

  Line  Star  Altitude  East  North  Total  Verdict
     2  S0       23.6°    22     -6     23  kept
     3  S1       28.1°   -24    -97    100  kept
     4  S2       31.1°   112     59    127  kept
     5  S3       72.4°    -3     30     30  kept
     6  S4       51.2°   -88    115    145  kept
     7  S5       78.7°   -77     43     88  kept
     8  S6       67.5°   -88    -38     96  kept
     9  S7       45.4°   215      3    215  kept
    10  S8       27.2°    23    143    145  kept
    11  S9       61.5°   101   -111    150  kept
    12  S10      22.3°   -87    126    153  kept
    13  S11      19.7°    48    -19     51  kept
    14  S12      26.1°   -39   -108    115  kept
    15  S13      62.2°   -83    -12     84  kept

  # Pointing model, in arcseconds. True position = mount reading + corrections.
  IH=360.8
  ID=-302.2
  CH=141.0
  NP=-143.7
  MA=243.6
  ME=-414.2
  """

// Every star is straight from a J2000 catalogue.
pub const in_j2000: Str = """
  star,time,latitude,longitude,star_ra,star_dec,equinox,mount_ra,mount_dec,pier
  Capella,2027-01-05T21:07:00Z,51.48,-2.59,05:16:41.4,+45:59:53,J2000,05:18:53.27,+46:05:25,west
  Betelgeuse,2027-01-05T21:11:00Z,51.48,-2.59,05:55:10.3,+07:24:25,J2000,05:56:51.40,+07:29:12,west
  Rigel,2027-01-05T21:15:00Z,51.48,-2.59,05:14:32.3,-08:12:06,J2000,05:16:03.27,-08:04:57,west
  Aldebaran,2027-01-05T21:19:00Z,51.48,-2.59,04:35:55.2,+16:30:33,J2000,04:37:41.07,+16:37:38,west
  Procyon,2027-01-05T21:23:00Z,51.48,-2.59,07:39:18.1,+05:13:30,J2000,07:40:55.73,+05:14:02,west
  Pollux,2027-01-05T21:27:00Z,51.48,-2.59,07:45:18.9,+28:01:34,J2000,07:47:19.20,+28:00:50,west
  Mirfak,2027-01-05T21:31:00Z,51.48,-2.59,03:24:19.4,+49:51:40,J2000,03:26:20.73,+50:07:25,east
  Hamal,2027-01-05T21:35:00Z,51.48,-2.59,02:07:10.4,+23:27:45,J2000,02:08:59.00,+23:44:13,east
  Alpheratz,2027-01-05T21:39:00Z,51.48,-2.59,00:08:23.3,+29:05:26,J2000,00:09:59.93,+29:19:51,east
  Schedar,2027-01-05T21:43:00Z,51.48,-2.59,00:40:30.4,+56:32:14,J2000,00:41:48.13,+56:46:27,east
  Dubhe,2027-01-05T21:47:00Z,51.48,-2.59,11:03:43.7,+61:45:03,J2000,11:06:22.67,+61:35:07,west
  Markab,2027-01-05T21:51:00Z,51.48,-2.59,23:04:45.7,+15:12:19,J2000,23:06:33.60,+15:25:30,east
  Menkar,2027-01-05T21:55:00Z,51.48,-2.59,03:02:16.8,+04:05:23,J2000,03:04:08.47,+04:22:01,east
  Alderamin,2027-01-05T21:59:00Z,51.48,-2.59,21:18:34.8,+62:35:08,J2000,21:19:06.53,+62:41:33,east
  Kochab,2027-01-05T22:03:00Z,51.48,-2.59,14:50:42.3,+74:09:20,J2000,14:52:10.87,+73:55:28,west
  Regulus,2027-01-05T22:07:00Z,51.48,-2.59,10:08:22.3,+11:58:02,J2000,10:10:00.53,+11:53:04,west
  """

pub const in_j2000_printed: Str = """
  Kept 16 of 16 sightings, in 1 round. Angles are in arcseconds.
  RMS miss: 409.5 without the model, and 7.1 with it.

  Term   Value  Uncertainty  Meaning
  IH     309.8          1.9  index error in hour angle
  ID    -243.1          2.5  index error in declination
  CH      93.5          2.5  collimation error
  NP     -56.2          4.5  axes not perpendicular
  MA     182.7          3.1  polar axis east of the north pole
  ME    -420.8          1.9  polar axis below the north pole

  Line  Star        Altitude  East  North  Total  Verdict
     2  Capella        75.6°    -4     10     11  kept
     3  Betelgeuse     40.0°     0     -3      3  kept
     4  Rigel          28.5°     4      2      4  kept
     5  Aldebaran      54.6°     7     -7     10  kept
     6  Procyon        27.0°    -3      1      3  kept
     7  Pollux         44.7°    -2     -5      6  kept
     8  Mirfak         81.1°     1     -3      3  kept
     9  Hamal          51.7°    10      1     10  kept
    10  Alpheratz      37.7°    -2     14     14  kept
    11  Schedar        56.7°    -1     -2      3  kept
    12  Dubhe          40.7°    -7      2      7  kept
    13  Markab         15.7°    -4     -2      5  kept
    14  Menkar         38.2°     1      3      3  kept
    15  Alderamin      35.8°    -6      0      6  kept
    16  Kochab         37.2°     6      5      8  kept
    17  Regulus        16.7°    -2      5      5  kept

  # Pointing model, in arcseconds. True position = mount reading + corrections.
  IH=309.8
  ID=-243.1
  CH=93.5
  NP=-56.2
  MA=182.7
  ME=-420.8
  """

// Some stars were converted by hand. Aldebaran wasn't, though its equinox is blank.
pub const mixed_equinoxes: Str = """
  star,time,latitude,longitude,star_ra,star_dec,equinox,mount_ra,mount_dec,pier
  Capella,2027-01-05T21:07:00Z,51.48,-2.59,05:16:41.4,+45:59:53,J2000,05:18:52.67,+46:05:12,west
  Betelgeuse,2027-01-05T21:11:00Z,51.48,-2.59,05:56:38.07,+07:24:35,JNow,05:56:51.27,+07:29:17,west
  Rigel,2027-01-05T21:15:00Z,51.48,-2.59,05:14:32.3,-08:12:06,J2000,05:16:02.53,-08:05:06,west
  Aldebaran,2027-01-05T21:19:00Z,51.48,-2.59,04:35:55.2,+16:30:33,,04:37:40.80,+16:37:43,west
  Procyon,2027-01-05T21:23:00Z,51.48,-2.59,07:39:18.1,+05:13:30,J2000,07:40:56.27,+05:13:56,west
  Pollux,2027-01-05T21:27:00Z,51.48,-2.59,07:45:18.9,+28:01:34,J2000,07:47:19.73,+28:00:54,west
  Mirfak,2027-01-05T21:31:00Z,51.48,-2.59,03:24:19.4,+49:51:40,J2000,03:26:21.33,+50:07:28,east
  Hamal,2027-01-05T21:35:00Z,51.48,-2.59,02:08:41.80,+23:35:24,JNow,02:08:58.60,+23:43:51,east
  Alpheratz,2027-01-05T21:39:00Z,51.48,-2.59,00:08:23.3,+29:05:26,J2000,00:09:59.53,+29:19:34,east
  Schedar,2027-01-05T21:43:00Z,51.48,-2.59,00:40:30.4,+56:32:14,J2000,00:41:48.80,+56:46:30,east
  Dubhe,2027-01-05T21:47:00Z,51.48,-2.59,11:05:22.87,+61:36:17,,11:06:23.53,+61:35:06,west
  Markab,2027-01-05T21:51:00Z,51.48,-2.59,23:04:45.7,+15:12:19,J2000,23:06:34.33,+15:25:33,east
  Menkar,2027-01-05T21:55:00Z,51.48,-2.59,03:02:16.8,+04:05:23,J2000,03:04:09.13,+04:22:04,east
  Alderamin,2027-01-05T21:59:00Z,51.48,-2.59,21:18:34.8,+62:35:08,J2000,21:19:08.20,+62:41:31,east
  Kochab,2027-01-05T22:03:00Z,51.48,-2.59,14:50:42.3,+74:09:20,J2000,14:52:09.27,+73:55:27,west
  Regulus,2027-01-05T22:07:00Z,51.48,-2.59,10:08:22.3,+11:58:02,J2000,10:10:00.67,+11:53:02,west
  """

pub const mixed_equinoxes_printed: Str = """
  Kept 15 of 16 sightings, in 2 rounds. Angles are in arcseconds.
  RMS miss: 415.8 without the model, and 7.6 with it.

  Term   Value  Uncertainty  Meaning
  IH     312.2          2.1  index error in hour angle
  ID    -244.1          2.9  index error in declination
  CH      97.0          2.7  collimation error
  NP     -58.9          4.9  axes not perpendicular
  MA     185.4          3.6  polar axis east of the north pole
  ME    -417.8          2.2  polar axis below the north pole

  Line  Star        Altitude  East  North  Total  Verdict
     2  Capella        75.6°    -8      0      8  kept
     3  Betelgeuse     40.0°    -1      4      4  kept
     4  Rigel          28.5°    -6     -4      7  kept
     5  Aldebaran      54.6°  1342    195   1357  outlier in round 1
     6  Procyon        27.0°     6     -4      8  kept
     7  Pollux         44.7°     7      0      7  kept
     8  Mirfak         81.1°     5      2      5  kept
     9  Hamal          51.7°     0    -18     18  kept
    10  Alpheratz      37.7°   -12     -1     12  kept
    11  Schedar        56.7°     1      3      4  kept
    12  Dubhe          40.7°     2     -1      2  kept
    13  Markab         15.7°     0      3      3  kept
    14  Menkar         38.2°     5      9     10  kept
    15  Alderamin      35.8°     0     -1      1  kept
    16  Kochab         37.2°    -1      1      2  kept
    17  Regulus        16.7°     1      2      2  kept

  # Pointing model, in arcseconds. True position = mount reading + corrections.
  IH=312.2
  ID=-244.1
  CH=97.0
  NP=-58.9
  MA=185.4
  ME=-417.8
  """

// These are all good, and all on the east of the pier.
pub const east_only: Str = """
  star,time,latitude,longitude,star_ra,star_dec,mount_ra,mount_dec,pier
  Mirach,2027-01-06T21:00:00Z,51.5,0,17.81,35.76,17.8389,35.8891,east
  Almach,2027-01-06T21:02:00Z,51.5,0,31.39,42.46,31.4004,42.6051,east
  Scheat,2027-01-06T21:04:00Z,51.5,0,346.27,28.23,346.3270,28.2998,east
  Hamal,2027-01-06T21:06:00Z,51.5,0,32.17,23.59,32.2375,23.7451,east
  Caph,2027-01-06T21:08:00Z,51.5,0,2.66,59.3,2.5698,59.3855,east
  Alpheratz,2027-01-06T21:10:00Z,51.5,0,2.45,29.24,2.5019,29.3319,east
  Mirfak,2027-01-06T21:12:00Z,51.5,0,51.57,49.96,51.5927,50.1335,east
  Markab,2027-01-06T21:14:00Z,51.5,0,346.52,15.35,346.6267,15.4289,east
  Sheratan,2027-01-06T21:16:00Z,51.5,0,29.03,20.94,29.1027,21.0798,east
  Schedar,2027-01-06T21:18:00Z,51.5,0,10.5,56.69,10.4428,56.7827,east
  Deneb,2027-01-06T21:20:00Z,51.5,0,310.59,45.38,310.6472,45.3843,east
  Ruchbah,2027-01-06T21:22:00Z,51.5,0,21.9,60.38,21.8285,60.4946,east
  Algol,2027-01-06T21:24:00Z,51.5,0,47.48,41.06,47.5134,41.2256,east
  """

// Castor and Alhena are good. Both readings of Sirius are 10 arcminutes off.
pub const wrong_sirius_rows: Str = """
  Castor,2027-01-06T21:26:00Z,51.5,0,114.07,31.83,114.1485,31.8900,west
  Alhena,2027-01-06T21:28:00Z,51.5,0,99.82,16.37,99.8745,16.4410,west
  Sirius,2027-01-06T21:30:00Z,51.5,0,101.57,-16.75,101.4270,-16.6761,west
  Sirius,2027-01-06T21:32:00Z,51.5,0,101.57,-16.75,101.4311,-16.6766,west
  """

pub const wrong_sirius_printed: Str = """
  Kept 13 of 17 sightings, in 2 rounds. Angles are in arcseconds.
  RMS miss: 433.7 without the model, and 12.5 with it.

  Warning: every sighting on the west of the pier was thrown out. Take more there before you load the model.

  Term   Value  Uncertainty  Meaning
  IH     144.5         80.6  index error in hour angle
  ID    -243.4          8.7  index error in declination
  CH     285.4        100.2  collimation error
  NP    -173.6         65.6  axes not perpendicular
  MA     183.3          8.6  polar axis east of the north pole
  ME    -423.7          7.3  polar axis below the north pole

  Line  Star       Altitude  East  North  Total  Verdict
     2  Mirach        55.5°     0     13     13  kept
     3  Almach        67.6°   -17     -8     19  kept
     4  Scheat        30.2°    -7      8     11  kept
     5  Hamal         53.6°     0      5      5  kept
     6  Caph          56.0°   -21      7     22  kept
     7  Alpheratz     40.0°     9     -6     11  kept
     8  Mirfak        81.9°     7      6     10  kept
     9  Markab        19.3°     1      3      3  kept
    10  Sheratan      48.5°    -1    -19     19  kept
    11  Schedar       58.1°     9     -9     13  kept
    12  Deneb         21.6°     5     -1      5  kept
    13  Ruchbah       64.0°    10     -1     10  kept
    14  Algol         72.9°     4      3      5  kept
    15  Castor        51.1°   251      0    251  outlier in round 1
    16  Alhena        46.8°   294     -7    294  outlier in round 1
    17  Sirius        16.0°  -203   -140    246  outlier in round 1
    18  Sirius        16.1°  -191   -141    237  outlier in round 1

  # Pointing model, in arcseconds. True position = mount reading + corrections.
  IH=144.5
  ID=-243.4
  CH=285.4
  NP=-173.6
  MA=183.3
  ME=-423.7
  """

// Sirius is good, and Castor is 10 arcminutes off.
pub const wrong_castor_rows: Str = """
  Sirius,2027-01-06T21:26:00Z,51.5,0,101.57,-16.75,101.5909,-16.6366,west
  Castor,2027-01-06T21:28:00Z,51.5,0,114.07,31.83,113.9555,31.8490,west
  """

pub const wrong_castor_report: Str = """
  Kept 13 of 15 sightings, in 2 rounds. Angles are in arcseconds.
  RMS miss: 433.7 without the model, and 12.5 with it.

  Warning: every sighting on the west of the pier was thrown out. Take more there before you load the model.

  Term   Value  Uncertainty  Meaning
  IH     144.5         80.6  index error in hour angle
  ID    -243.4          8.7  index error in declination
  CH     285.4        100.2  collimation error
  NP    -173.6         65.6  axes not perpendicular
  MA     183.3          8.6  polar axis east of the north pole
  ME    -423.7          7.3  polar axis below the north pole

  Line  Star       Altitude  East  North  Total  Verdict
     2  Mirach        55.5°     0     13     13  kept
     3  Almach        67.6°   -17     -8     19  kept
     4  Scheat        30.2°    -7      8     11  kept
     5  Hamal         53.6°     0      5      5  kept
     6  Caph          56.0°   -21      7     22  kept
     7  Alpheratz     40.0°     9     -6     11  kept
     8  Mirfak        81.9°     7      6     10  kept
     9  Markab        19.3°     1      3      3  kept
    10  Sheratan      48.5°    -1    -19     19  kept
    11  Schedar       58.1°     9     -9     13  kept
    12  Deneb         21.6°     5     -1      5  kept
    13  Ruchbah       64.0°    10     -1     10  kept
    14  Algol         72.9°     4      3      5  kept
    15  Sirius        15.6°   368      0    368  outlier in round 1
    16  Castor        51.4°  -337   -149    369  outlier in round 1
  """

// A mount that never flips. Its one row on the west is of a star that hadn't risen.
pub const fork: Str = """
  star,time,latitude,longitude,star_ra,star_dec,mount_ra,mount_dec,pier
  Capella,2027-01-06T21:00:00Z,51.5,0,79.67,46.02,79.7592,46.2162,
  Betelgeuse,2027-01-06T21:02:00Z,51.5,0,89.15,7.41,89.2495,7.6224,
  Rigel,2027-01-06T21:04:00Z,51.5,0,78.95,-8.17,79.0584,-7.9462,
  Sirius,2027-01-06T21:06:00Z,51.5,0,101.57,-16.75,101.6490,-16.5022,
  Procyon,2027-01-06T21:08:00Z,51.5,0,115.18,5.15,115.2746,5.3540,
  Pollux,2027-01-06T21:10:00Z,51.5,0,116.75,27.96,116.8726,28.1489,
  Dubhe,2027-01-06T21:12:00Z,51.5,0,166.35,61.6,166.6570,61.7049,
  Kochab,2027-01-06T21:14:00Z,51.5,0,222.68,74.04,223.0965,74.0440,
  Regulus,2027-01-06T21:16:00Z,51.5,0,152.45,11.83,152.5283,12.0130,
  Hamal,2027-01-06T21:18:00Z,51.5,0,32.17,23.59,32.2367,23.7358,
  Schedar,2027-01-06T21:20:00Z,51.5,0,10.5,56.69,10.4357,56.7865,
  Markab,2027-01-06T21:22:00Z,51.5,0,346.52,15.35,346.6251,15.4219,
  Alderamin,2027-01-06T21:24:00Z,51.5,0,319.8,62.7,319.7612,62.6978,
  Antares,2027-01-06T21:30:00Z,51.5,0,247.78,-26.49,247.8025,-26.6725,west
  """

pub const fork_printed: Str = """
  Kept 13 of 14 sightings, in 1 round. Angles are in arcseconds.
  RMS miss: 628.0 without the model, and 8.9 with it.

  Term   Value  Uncertainty  Meaning
  IH     278.1         19.1  index error in hour angle
  ID    -240.2          2.3  index error in declination
  CH     115.9         19.4  collimation error
  NP     -67.9         11.5  axes not perpendicular
  MA     180.6          2.6  polar axis east of the north pole
  ME    -417.5          2.8  polar axis below the north pole

  Line  Star        Altitude  East  North  Total  Verdict
     2  Capella        76.7°     3      5      6  kept
     3  Betelgeuse     40.5°    -5      5      7  kept
     4  Rigel          28.6°     1      5      6  kept
     5  Sirius         13.8°     1     -6      6  kept
     6  Procyon        26.9°    -2     -5      5  kept
     7  Pollux         44.2°    -3     -1      3  kept
     8  Dubhe          38.8°     3      2      4  kept
     9  Kochab         36.4°    -1     15     15  kept
    10  Regulus        10.9°     7    -13     15  kept
    11  Hamal          52.1°     3     -3      4  kept
    12  Schedar        57.8°    -2     12     12  kept
    13  Markab         18.0°    -3    -15     15  kept
    14  Alderamin      37.6°    -1     -3      3  kept
    15  Antares       -65.0°     -      -      -  below the horizon

  # Pointing model, in arcseconds. True position = mount reading + corrections.
  IH=278.1
  ID=-240.2
  CH=115.9
  NP=-67.9
  MA=180.6
  ME=-417.5
  """

// The example, with east and west swapped.
pub const swapped_report: Str = """
  Kept 18 of 20 sightings, in 2 rounds. Angles are in arcseconds.
  RMS miss: 411.5 without the model, and 8.6 with it.

  Warning: east and west may be swapped. A star that's still rising usually has pier west.

  Term   Value  Uncertainty  Meaning
  IH     311.4          2.2  index error in hour angle
  ID     237.8          2.8  index error in declination
  CH     -93.7          2.6  collimation error
  NP      53.0          4.7  axes not perpendicular
  MA     178.0          3.5  polar axis east of the north pole
  ME    -421.2          2.2  polar axis below the north pole

  Line  Star        Altitude   East  North  Total  Verdict
     2  Capella        75.1°     -3     -2      3  kept
     3  Betelgeuse     39.7°     -5     -6      7  kept
     4  Rigel          28.3°     -6      4      8  kept
     5  Aldebaran      54.5°      6      9     11  kept
     6  Sirius         13.8°      2     -1      3  kept
     7  Procyon        27.1°     -1     -7      7  kept
     8  Pollux         44.8°     -4      0      4  kept
     9  Castor         49.8°  -1244  -1076   1645  outlier in round 1
    10  Mirfak         80.4°      6      7     10  kept
    11  Hamal          51.1°      3      1      3  kept
    12  Alpheratz      37.0°    -14     -4     15  kept
    13  Schedar        56.0°     10     -2     10  kept
    14  Dubhe          41.2°      6      3      7  kept
    15  Polaris        52.0°      1     -8      8  kept
    16  Markab         14.3°     -1     -5      5  kept
    17  Menkar         37.4°      0     -3      3  kept
    18  Alderamin      35.1°      3     16     16  kept
    19  Kochab         37.5°      8     -6     10  kept
    20  Regulus        18.1°      4      8      9  kept
    21  Antares       -63.9°      -      -      -  below the horizon
  """

// These follow `east_only`, with its sides swapped. Polaris stands alone, and Castor is wrong.
pub const every_warning_rows: Str = """
  Polaris,2027-01-06T21:26:00Z,51.5,0,46.75,89.38,39.2085,89.5191,west
  Castor,2027-01-06T21:28:00Z,51.5,0,114.07,31.83,113.7555,31.5900,east
  """

pub const every_warning_printed: Str = """
  Kept 14 of 15 sightings, in 2 rounds. Angles are in arcseconds.
  RMS miss: 448.7 without the model, and 13.0 with it.

  Warning: the other sightings can't check line 15.
  A wrong star there could spoil the model. Take more nearby, on that side of the pier.

  Warning: every sighting on the east of the pier was thrown out. Take more there before you load the model.

  Warning: east and west may be swapped. A star that's still rising usually has pier west.

  Term   Value  Uncertainty  Meaning
  IH     278.8         27.4  index error in hour angle
  ID     245.5          8.8  index error in declination
  CH    -121.1         38.2  collimation error
  NP      71.7         31.4  axes not perpendicular
  MA     184.6          8.8  polar axis east of the north pole
  ME    -420.9          7.3  polar axis below the north pole

  Line  Star       Altitude   East  North  Total  Verdict
     2  Mirach        55.5°     -5     13     14  kept
     3  Almach        67.6°    -20     -7     22  kept
     4  Scheat        30.2°    -11      8     13  kept
     5  Hamal         53.6°      0      6      6  kept
     6  Caph          56.0°    -14      7     16  kept
     7  Alpheratz     40.0°      6     -6      8  kept
     8  Mirfak        81.9°      8      7     10  kept
     9  Markab        19.3°      8      2      8  kept
    10  Sheratan      48.5°      1    -18     18  kept
    11  Schedar       58.1°     13     -9     16  kept
    12  Deneb         21.6°      0     -3      3  kept
    13  Ruchbah       64.0°     19     -1     19  kept
    14  Algol         72.9°      1      4      4  kept
    15  Polaris       52.1°     -5     -3      6  kept
    16  Castor        51.4°  -1173  -1077   1593  outlier in round 1

  # Pointing model, in arcseconds. True position = mount reading + corrections.
  IH=278.8
  ID=245.5
  CH=-121.1
  NP=71.7
  MA=184.6
  ME=-420.9
  """

// A southern mount that was never synced. The last two rows repeat earlier ones, one with another
// name and pressure, and one with its longitude a turn away.
pub const never_synced: Str = """
  star,time,latitude,longitude,star_ra,star_dec,mount_ra,mount_dec,pier,pressure,temperature
  S0,2027-01-06T20:02:41Z,-31.27,149.06,290.92712,-52.52962,169.97879,-50.33764,west,885,18
  S1,2027-01-06T20:04:50Z,-31.27,149.06,145.79549,-28.65221,26.78032,-30.40055,east,885,18
  S2,2027-01-06T20:07:25Z,-31.27,149.06,151.37979,27.63190,31.31285,25.92246,east,885,18
  S3,2027-01-06T20:09:10Z,-31.27,149.06,135.71718,0.68227,16.14123,-1.25245,east,885,18
  S4,2027-01-06T20:12:20Z,-31.27,149.06,124.55704,-22.11554,5.33306,-24.20255,east,885,18
  S5,2027-01-06T20:15:18Z,-31.27,149.06,92.00653,-56.91368,333.16168,-59.29976,east,885,18
  S6,2027-01-06T20:17:45Z,-31.27,149.06,187.21756,-3.29746,67.67549,-4.43200,east,885,18
  S7,2027-01-06T20:19:32Z,-31.27,149.06,151.52158,-6.75916,32.06480,-8.48320,east,885,18
  S8,2027-01-06T20:21:54Z,-31.27,149.06,265.28094,6.72234,145.31518,9.08349,west,885,18
  S9,2027-01-06T20:24:18Z,-31.27,149.06,159.76784,-31.67940,40.84462,-33.28247,east,885,18
  S10,2027-01-06T20:26:40Z,-31.27,149.06,264.15270,-20.75542,144.10791,-18.37552,west,885,18
  S11,2027-01-06T20:29:33Z,-31.27,149.06,277.01179,-38.10974,156.71719,-35.76040,west,885,18
  S12,2027-01-06T20:32:59Z,-31.27,149.06,167.92869,-43.01507,49.37246,-44.51298,east,885,18
  S13,2027-01-06T20:34:23Z,-31.27,149.06,253.27039,-24.79239,133.31639,-22.41532,west,885,18
  S14,2027-01-06T20:37:52Z,-31.27,149.06,166.37805,5.30515,46.70027,3.74856,east,885,18
  S15,2027-01-06T20:39:51Z,-31.27,149.06,297.96145,-35.72313,177.47838,-33.51831,west,885,18
  S16,2027-01-06T20:43:16Z,-31.27,149.06,272.85203,-50.02171,152.52161,-47.63871,west,885,18
  S17,2027-01-06T20:47:11Z,-31.27,149.06,196.97129,18.02695,77.06893,16.91198,east,885,18
  again,2027-01-06T20:07:25Z,-31.27,149.06,151.37979,27.63190,31.31285,25.92246,east,890,18
  S5,2027-01-06T20:15:18Z,-31.27,-210.94,92.00653,-56.91368,333.16168,-59.29976,east,885,18
  """

pub const never_synced_printed: Str = """
  Kept 18 of 20 sightings, in 1 round. Angles are in arcseconds.
  RMS miss: 359301.2 without the model, and 12.1 with it.

  Term      Value  Uncertainty  Meaning
  IH    -431200.4          3.1  index error in hour angle
  ID       5200.0          7.0  index error in declination
  CH        637.6          3.3  collimation error
  NP       -301.5          7.0  axes not perpendicular
  MA       2899.7          7.9  polar axis east of the north pole
  ME      -1809.1          4.5  polar axis below the north pole

  Line  Star   Altitude  East  North  Total  Verdict
     2  S0        21.5°     3      1      3  kept
     3  S1        46.4°     0      2      2  kept
     4  S2        16.7°   -10      0     10  kept
     5  S3        23.4°     2      3      4  kept
     6  S4        24.6°    -1      7      7  kept
     7  S5        17.3°     8     -4      9  kept
     8  S6        59.7°    -6      3      6  kept
     9  S7        38.5°    13      6     14  kept
    10  S8        17.7°    -4     -1      4  kept
    11  S9        54.8°    -3    -11     11  kept
    12  S10       33.8°   -20     -7     21  kept
    13  S11       30.1°     1      5      6  kept
    14  S12       59.6°     2     -8      8  kept
    15  S13       46.3°     4     -3      5  kept
    16  S14       38.3°     2     27     27  kept
    17  S15       15.7°     5      4      7  kept
    18  S16       37.9°    16      9     18  kept
    19  S17       39.8°    -3    -18     18  kept
    20  again     16.7°   -11      1     11  repeats line 4
    21  S5        17.3°     8     -4      9  repeats line 7

  # Pointing model, in arcseconds. True position = mount reading + corrections.
  IH=-431200.4
  ID=5200.0
  CH=637.6
  NP=-301.5
  MA=2899.7
  ME=-1809.1
  """

// Exactly half of these are on the side that auto wouldn't choose.
pub const half_unusual: Str = """
  star,time,latitude,longitude,star_ra,star_dec,mount_ra,mount_dec,pier
  S0,2027-01-06T20:02:17Z,45,0,42.68526,-10.96047,42.77874,-10.82314,east
  S1,2027-01-06T20:03:54Z,45,0,333.28742,11.75950,333.38049,11.78036,west
  S2,2027-01-06T20:05:46Z,45,0,71.31551,12.81325,71.38971,12.95124,west
  S3,2027-01-06T20:09:37Z,45,0,85.00603,40.51823,85.10735,40.64227,east
  S4,2027-01-06T20:10:53Z,45,0,325.99975,24.03440,326.06215,24.03025,east
  S5,2027-01-06T20:14:12Z,45,0,143.82974,69.24115,144.18103,69.29064,east
  S6,2027-01-06T20:17:17Z,45,0,115.28476,0.90997,115.33295,1.04445,west
  S7,2027-01-06T20:20:49Z,45,0,19.84803,-6.31658,19.95407,-6.22075,west
  S8,2027-01-06T20:24:43Z,45,0,340.61163,41.20246,340.61260,41.20449,east
  S9,2027-01-06T20:26:38Z,45,0,133.62004,38.55440,133.75682,38.63551,east
  S10,2027-01-06T20:30:37Z,45,0,71.64416,18.69261,71.71449,18.82541,west
  S11,2027-01-06T20:32:25Z,45,0,59.17820,15.08755,59.24935,15.22233,east
  S12,2027-01-06T20:35:52Z,45,0,6.56301,12.27927,6.63424,12.33619,east
  S13,2027-01-06T20:37:07Z,45,0,62.95222,27.02058,63.01553,27.14811,east
  S14,2027-01-06T20:40:32Z,45,0,107.25293,27.59357,107.35049,27.71940,west
  S15,2027-01-06T20:42:59Z,45,0,353.51437,43.69737,353.49915,43.71139,west
  """

pub const half_unusual_printed: Str = """
  Kept 16 of 16 sightings, in 1 round. Angles are in arcseconds.
  RMS miss: 432.5 without the model, and 10.9 with it.

  Term   Value  Uncertainty  Meaning
  IH     295.0          2.5  index error in hour angle
  ID      -0.5          2.1  index error in declination
  CH      -0.6          3.4  collimation error
  NP       7.3          7.5  axes not perpendicular
  MA     176.0          2.8  polar axis east of the north pole
  ME    -418.7          2.8  polar axis below the north pole

  Line  Star  Altitude  East  North  Total  Verdict
     2  S0       33.9°    -2     -1      2  kept
     3  S1       19.7°    11     12     16  kept
     4  S2       52.0°    -6      0      6  kept
     5  S3       63.1°     7     -7     10  kept
     6  S4       21.6°    -3      8      8  kept
     7  S5       40.0°     1      5      5  kept
     8  S6       18.2°    -5     13     13  kept
     9  S7       31.4°     2     -9      9  kept
    10  S8       39.2°    10      6     11  kept
    11  S9       32.0°   -10     -4     11  kept
    12  S10      59.8°   -10     -6     12  kept
    13  S11      59.8°     2     17     17  kept
    14  S12      37.4°     0      0      1  kept
    15  S13      71.1°    -2      0      2  kept
    16  S14      46.3°    -1     18     18  kept
    17  S15      45.8°    11     -4     12  kept

  # Pointing model, in arcseconds. True position = mount reading + corrections.
  IH=295.0
  ID=-0.5
  CH=-0.6
  NP=7.3
  MA=176.0
  ME=-418.7
  """

// The wrong star's position of date rounds to another arcsecond between its two sightings.
pub const wrong_twice_in_j2000: Str = """
  star,time,latitude,longitude,star_ra,star_dec,mount_ra,mount_dec,pier,equinox
  S0,2027-01-06T20:03:35Z,45,0,29.74719,-17.95900,29.90259,-17.75781,east,
  S1,2027-01-06T20:07:05Z,45,0,317.11120,30.89585,317.18850,30.93658,east,
  S2,2027-01-06T20:08:30Z,45,0,292.75639,44.17791,292.83630,44.18662,east,
  S3,2027-01-06T20:11:51Z,45,0,341.25805,37.15025,341.29311,37.22683,east,
  S4,2027-01-06T20:15:29Z,45,0,354.12845,-3.83161,354.27981,-3.70797,east,
  S5,2027-01-06T20:17:47Z,45,0,329.80777,31.30321,329.86374,31.36338,east,
  S6,2027-01-06T20:21:32Z,45,0,324.50621,43.47143,324.53045,43.50465,east,
  S7,2027-01-06T20:23:14Z,45,0,358.61812,17.74455,358.70012,17.86170,east,
  S8,2027-01-06T20:26:12Z,45,0,37.75096,-21.14732,37.91187,-20.93736,east,
  S9,2027-01-06T20:29:36Z,45,0,329.13168,31.48014,329.19462,31.53147,east,
  S10,2027-01-06T20:32:23Z,45,0,339.45808,37.90481,339.49537,37.96963,east,
  S11,2027-01-06T20:33:38Z,45,0,42.82844,13.45194,42.92119,13.63955,east,
  Wrong,2027-01-06T21:00:00Z,45,0,06:06:44.4,+26:22:38,92.05544,26.43329,west,J2000
  Wrong,2027-01-06T21:04:00Z,45,0,06:06:44.4,+26:22:38,92.05544,26.43329,west,J2000
  """

pub const wrong_twice_in_j2000_printed: Str = """
  Kept 14 of 14 sightings, in 1 round. Angles are in arcseconds.
  RMS miss: 425.3 without the model, and 16.6 with it.

  Warning: the other sightings can't check line 14.
  Warning: the other sightings can't check line 15.
  A wrong star there could spoil the model. Take more nearby, on that side of the pier.

  Term   Value  Uncertainty  Meaning
  IH     100.3          6.4  index error in hour angle
  ID    -253.9          9.2  index error in declination
  CH     290.5          7.7  collimation error
  NP     -98.8         12.1  axes not perpendicular
  MA     191.7         11.1  polar axis east of the north pole
  ME    -424.3          6.1  polar axis below the north pole

  Line  Star   Altitude  East  North  Total  Verdict
     2  S0        25.1°    -9     -3     10  kept
     3  S1        20.7°    10    -13     16  kept
     4  S2        15.9°   -16    -22     27  kept
     5  S3        39.7°     8      2      8  kept
     6  S4        20.4°    15    -14     21  kept
     7  S5        27.6°   -11     13     17  kept
     8  S6        30.8°   -17    -22     27  kept
     9  S7        38.1°     8     15     17  kept
    10  S8        22.5°   -13     -1     13  kept
    11  S9        25.3°     0      0      0  kept
    12  S10       35.5°     8      8     11  kept
    13  S11       56.9°    13      7     15  kept
    14  Wrong     59.1°    -3    -15     15  kept
    15  Wrong     59.7°    -1    -15     15  kept

  # Pointing model, in arcseconds. True position = mount reading + corrections.
  IH=100.3
  ID=-253.9
  CH=290.5
  NP=-98.8
  MA=191.7
  ME=-424.3
  """
