star,time,latitude,longitude,star_ra,star_dec,pier
M42,2027-01-07T21:01:00Z,51.48,-2.59,05:36:37.0,-05:22:30,auto
"M31, core",2027-01-07T21:10:00Z,51.48,-2.59,00:44:13.5,+41:25:02,auto
Polaris,2027-01-07T21:20:00Z,51.48,-2.59,03:07:00.0,+89:22:48,auto
Mintaka,2027-01-07T21:30:00Z,51.48,-2.59,05:33:23.0,-00:16:52,auto
,2027-01-07T22:40:00+01:00,51.48,-2.59,359.99,30.5,auto
