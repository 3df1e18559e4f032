# Reviews

## 2027-01-07, after the J2000 ticket
Two bugs, both against rule 6 of NOTES.md. I found none in precession, aiming, reading or saving.

**Tried,** on the built program, against a separate model written from README.md and the ticket:
- 90,000 targets, J2000 and JNow, from the year 1 to 9998, at the poles and with terms of any size.
  The worst position was 0.87" off, and no verdict was wrong.
- 45,000 made-up nights: unsynced and fork mounts, narrow bands of sky, and wrong stars that were
  alone, in pairs or centred again. 100,000 sightings took 3 s.
- Odd cells, times and headers, byte order marks, line endings, doubled files and files cut short.
  `--out` to links, to the input, to a folder and to devices, and a full disk for the report.

Each case below adds rows to these 13 good sightings, which are all on the east of the pier. The
mount has IH=300, ID=-240, CH=90, NP=-50, MA=180 and ME=-420, with 10" of noise. "Off by" is the
model's worst error within 70 degrees of the meridian, at declinations from 0 to 70.

    star,time,latitude,longitude,star_ra,star_dec,mount_ra,mount_dec,pier
    Mirach,2027-01-06T21:00:00Z,51.5,0,17.81,35.76,17.8389,35.8891,east
    Almach,2027-01-06T21:02:00Z,51.5,0,31.39,42.46,31.4004,42.6051,east
    Scheat,2027-01-06T21:04:00Z,51.5,0,346.27,28.23,346.3270,28.2998,east
    Hamal,2027-01-06T21:06:00Z,51.5,0,32.17,23.59,32.2375,23.7451,east
    Caph,2027-01-06T21:08:00Z,51.5,0,2.66,59.3,2.5698,59.3855,east
    Alpheratz,2027-01-06T21:10:00Z,51.5,0,2.45,29.24,2.5019,29.3319,east
    Mirfak,2027-01-06T21:12:00Z,51.5,0,51.57,49.96,51.5927,50.1335,east
    Markab,2027-01-06T21:14:00Z,51.5,0,346.52,15.35,346.6267,15.4289,east
    Sheratan,2027-01-06T21:16:00Z,51.5,0,29.03,20.94,29.1027,21.0798,east
    Schedar,2027-01-06T21:18:00Z,51.5,0,10.5,56.69,10.4428,56.7827,east
    Deneb,2027-01-06T21:20:00Z,51.5,0,310.59,45.38,310.6472,45.3843,east
    Ruchbah,2027-01-06T21:22:00Z,51.5,0,21.9,60.38,21.8285,60.4946,east
    Algol,2027-01-06T21:24:00Z,51.5,0,47.48,41.06,47.5134,41.2256,east

### Bug 1: a wrong star that's centred twice takes good sightings with it, with no warning
Castor and Alhena are good. Both readings of Sirius are 600" off.

    Castor,2027-01-06T21:26:00Z,51.5,0,114.07,31.83,114.1485,31.8900,west
    Alhena,2027-01-06T21:28:00Z,51.5,0,99.82,16.37,99.8745,16.4410,west
    Sirius,2027-01-06T21:30:00Z,51.5,0,101.57,-16.75,101.4270,-16.6761,west
    Sirius,2027-01-06T21:32:00Z,51.5,0,101.57,-16.75,101.4311,-16.6766,west

- **Right:** Sirius is thrown out and the others are kept, which gives IH=294.0, CH=100.2 and
  NP=-56.2. That's what happens with one Sirius row, or none. Rule 6 only lets a star that's centred
  several times cost good sightings if "it's warned of or the fit is refused".
- **Seen:** all four rows are `outlier in round 1`. There's no warning, the RMS is 12.5 and the exit
  code is 0. The model has IH=144.5, CH=285.4 and NP=-173.6. It's off by 351", where the right one is
  off by 16".
- On nights like this, with the wrong star centred two to four times, it happened 10 times in 6,000.

### Bug 2: a wrong star that's centred once takes a good sighting with it
Sirius is good. Castor's reading is 600" off.

    Sirius,2027-01-06T21:26:00Z,51.5,0,101.57,-16.75,101.5909,-16.6366,west
    Castor,2027-01-06T21:28:00Z,51.5,0,114.07,31.83,113.9555,31.8490,west

- **Right:** Sirius is kept, since by rule 6 a wrong star "doesn't take my good sightings with it".
  Without the Castor row it's kept and warned of, and IH=295.3, CH=97.5 and NP=-52.2. If the tool can't
  tell which of the two is wrong, the model still mustn't be spoiled without a warning.
- **Seen:** both rows are `outlier in round 1`. There's no warning, the exit code is 0, and the model
  is the same as in bug 1, off by 351" where the right one is off by 12".
- With this row in place of Castor's, also 600" off, only the good Sirius is thrown out. Pollux is
  kept, with a warning, and the model is off by 766".

      Pollux,2027-01-06T21:28:00Z,51.5,0,116.75,27.96,116.6402,28.0198,west

- On 2,000 nights with one good and one wrong star on the west, 41 lost a good sighting that's kept
  without the wrong star. 28 of those had no warning.

### Gaps for the owner to decide
README.md, NOTES.md or the ticket allows each of these, but each could hurt. All exit with 0.
1. **Centring a wrong star again can get it kept, with no warning.** Add the good Castor and Alhena of
   bug 1, and these rows, which are 300" off. One of them alone is thrown out. With all three, every
   row is kept, the RMS is 73.6 and the model is off by 169". It's under the three quarters that bring
   a warning. With four centrings, that happened on 83 of 2,000 nights.

       Capella,2027-01-06T21:30:00Z,51.5,0,79.67,46.02,79.7007,46.1625,west
       Capella,2027-01-06T21:32:00Z,51.5,0,79.67,46.02,79.6997,46.1622,west
       Capella,2027-01-06T21:34:00Z,51.5,0,79.67,46.02,79.6987,46.1620,west

2. **A wrong star that's written two ways vouches for itself.** Mixing equinoxes makes that easy. A
   wrong Sirius, centred twice and alone on the west, is warned of if both rows have the J2000 position
   101.2872, -16.7161. If one has that position converted to four decimals, 101.5890, -16.7459, there's
   no warning, and the model is off by 554".
3. **Forgetting `equinox` still brings no complaint,** since a blank is JNow. Twenty J2000 sightings
   without it fit with an RMS of 35.3 and no warning, and the model is off by 1,355".
4. **`--out` replaces a file of targets** that has no `mount_ra` and `mount_dec`, and a file of
   sightings that was saved as UTF-16. Neither is recognized as holding sightings.
5. **A model file that's cut short in its last line is used.** With `ME=-421.2` cut to `ME=-42`, the
   example's M42 is aimed 346" away in declination.

## 2027-01-07, a second look
One small new bug, against rule 4. The code hasn't changed since the review above, so its two bugs are
still open, and they're worse than this one.

**Tried,** on the built program, against a separate model written from README.md:
- 80,000 nights with no wrong star: periodic error, a tube that sags, backlash, coarse readings, a
  polar axis up to 30 degrees out, and good stars that are centred many times. On 500 nights, the
  terms, uncertainties and residuals matched a separate least-squares fit to the last digit printed.
- 18,000 nights with one mistyped row, such as a lost sign, the wrong side or a stale reading. That row
  got one night refused, and on no other did it cost a good sighting or spoil the model.
- 4,000 models and 4,000 nights on exact edges, such as poles and quarter turns. There was no panic,
  and no wrong position or verdict for a target. README.md's first-order limit held at 300,000 points.
- 50,000 sightings with wild errors, which took up to 5 s, or 21 s to refuse if all were nonsense.
- Closed streams, pipes, the program piped into itself, and saving a model while it's being read.

### Bug 3: a sighting counts twice if its longitude is written both ways
Longitudes of -2.59 and 357.41 are the same site, and both are accepted. This gives six of the
example's sightings, once with each, as when two programs' logs of one night are joined:

    six() { sed -n '4p;8p;11p;13,14p;16p' examples/sightings.csv; }
    (head -n 1 examples/sightings.csv; six; six | sed s/-2.59/357.41/) | tmp/main - --out mount.model

- **Right:** lines 8 to 13 repeat lines 2 to 7, so the fit is refused and no file is written. That's
  what happens without the last `sed`. Rule 4 allows no model from fewer than 12 different sightings,
  and README.md says that a sighting that's in the file more than once counts once.
- **Seen:** `Kept 12 of 12 sightings`, the exit code is 0, and the model is saved. Only Rigel's two
  lines are warned of. Longitudes of 0 and 360 are counted twice too.
- The whole example, doubled that way, keeps 36 sightings where there are 18, and its uncertainties
  are a third too small: IH's is 1.5, and should be 2.2.
- README.md lists "no model is given from fewer than 12 different sightings" as proved.

### More gaps for the owner to decide
The documents allow each of these too.

6. **Good sightings are lost far more often than README.md's odds, if errors aren't even noise.** With
   20" of periodic error in hour angle and 2" of noise, 118 of 1,000 good nights of 12 sightings were
   refused. Of nights of 15, 109 lost a sighting, and of 20, 38 did. README.md has 1 in 300, 1 in 600
   and under 1 in 5,000, which is about what I saw with even noise.
7. **The only sighting on one side can be thrown out though it's good, with no warning.** Take 19 stars
   on the east and one on the west, with 3" of noise and a tube that sags by 120" at the horizon. That
   happened on 150 of 1,000 nights, and left the model up to 600" off. Where the sighting was kept, the
   worst was 280". Mending bugs 1 and 2 may not cover this, since no star is wrong.
8. **Centring a good star many times costs other good stars.** Take 14 stars that the model misses by
   about 10", with centring that repeats to 2". If one is centred 8 times, 133 of 1,000 nights lose a
   good sighting, and if 14 times, 576 do. If each is centred once, 1 does.
9. **Swapping `east` and `west` throughout brings no complaint.** That's what writing the star's side of
   the sky for `pier` does. The example then fits with the same RMS of 8.6, but `auto` aims M42 475"
   away in declination.
10. **Other slips in a whole column pass too.** The example exits with 0 and no warning if its times are
    marked `+01:00`, or if its pressure is 29.83, in inches. Each moves the model by about 100". A target
    whose `star_ra` is in decimal hours, such as 5.6103 for M42, is `aimed` over five hours away.
11. **`--out` can replace the very sightings that are being fitted,** if they're compressed or have no
    header. `zcat night.csv.gz | tmp/main - --out night.csv.gz` exits with 0, and they're gone. README.md
    says that a file of sightings is never replaced. This is gap 4 with other files.
