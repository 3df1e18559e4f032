star,time,latitude,longitude,star_ra,star_dec,mount_ra,mount_dec,pier
Capella,2027-01-06T21:00:00Z,51.48,-2.59,05:18:42.0,+46:01:12,05:18:54.8,+46:04:57,west
Betelgeuse,2027-01-06T21:04:00Z,51.48,-2.59,05:56:36.0,+07:24:36,05:56:49.1,+07:29:14,west
Rigel,2027-01-06T21:08:00Z,51.48,-2.59,05:15:48.0,-08:10:12,05:16:00.2,-08:04:40,west
Aldebaran,2027-01-06T21:12:00Z,51.48,-2.59,04:37:30.0,+16:33:36,04:37:42.9,+16:37:52,west
Sirius,2027-01-06T21:16:00Z,51.48,-2.59,06:46:18.0,-16:45:00,06:46:22.1,-16:38:00,west
Procyon,2027-01-06T21:20:00Z,51.48,-2.59,07:40:42.0,+05:09:00,07:40:53.8,+05:13:15,west
Pollux,2027-01-06T21:24:00Z,51.48,-2.59,07:47:00.0,+27:57:36,07:47:20.0,+28:01:02,west
Castor,2027-01-06T21:28:00Z,51.48,-2.59,07:36:18.0,+31:49:48,07:35:01.3,+31:35:22,west
Mirfak,2027-01-06T21:32:00Z,51.48,-2.59,03:26:18.0,+49:57:36,03:26:23.6,+50:07:44,east
Hamal,2027-01-06T21:36:00Z,51.48,-2.59,02:08:42.0,+23:35:24,02:08:58.9,+23:44:03,east
Alpheratz,2027-01-06T21:40:00Z,51.48,-2.59,00:09:48.0,+29:14:24,00:10:00.2,+29:19:21,east
Schedar,2027-01-06T21:44:00Z,51.48,-2.59,00:42:00.0,+56:41:24,00:41:46.8,+56:46:34,east
Dubhe,2027-01-06T21:48:00Z,51.48,-2.59,11:05:24.0,+61:36:00,11:06:24.9,+61:34:59,west
Polaris,2027-01-06T21:52:00Z,51.48,-2.59,03:07:00.0,+89:22:48,02:35:28.2,+89:30:37,east
Markab,2027-01-06T21:56:00Z,51.48,-2.59,23:06:06.0,+15:21:00,23:06:34.5,+15:25:21,east
Menkar,2027-01-06T22:00:00Z,51.48,-2.59,03:03:42.0,+04:11:24,03:04:08.9,+04:21:23,east
Alderamin,2027-01-06T22:04:00Z,51.48,-2.59,21:19:12.0,+62:42:00,21:19:09.0,+62:41:37,east
Kochab,2027-01-06T22:08:00Z,51.48,-2.59,14:50:42.0,+74:02:24,14:52:14.2,+73:55:14,west
Regulus,2027-01-06T22:12:00Z,51.48,-2.59,10:09:48.0,+11:49:48,10:10:00.6,+11:52:56,west
Antares,2027-01-06T22:16:00Z,51.48,-2.59,16:31:06.0,-26:29:24,16:31:10.1,-26:39:35,west
