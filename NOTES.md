# Notes

## Open questions about the spec
None.

## Rules that must always hold
1. Two angles are never more than half a turn apart: 359.9 and 0.1 degrees are 0.2 degrees apart.
2. A sighting below the horizon never takes part in a fit.
3. A sighting that was thrown out never comes back, so there are no more rounds than sightings.
4. I never get a model from fewer than 12 different sightings, however the longitude is written.
5. The terms are the least-squares fit of just the sightings that are shown as kept, after refraction.
6. A wrong star doesn't spoil my model without a warning, though even centred once it may cost me
   good sightings. A star that the other stars can't check is warned of, however many times I centre
   it. If all my sightings on one side of the pier are thrown out, I never get a model without a
   warning.
7. The model file holds the terms that were printed. `--out` never replaces anything but a model or an
   empty file, and a refused fit leaves my old model as it was.
8. Unless I allow it, a poor fit is never printed or saved. A fit that isn't poor is never refused as
   poor, and `--allow-poor` changes nothing about it.
9. By the model, every position I'm given points within one arcsecond of the refracted target, on the
   side shown. A J2000 target is taken at its rounded position of date.
10. I'm never given a position for a target below the horizon, and always for any other that's in
    reach.
11. Aiming changes no file.
12. A J2000 star is fitted, or aimed at, within one arcsecond of where the IAU 1976 angles put its
    rounded position at that row's time, before refraction. No other position is precessed.

## Other rules
These are the ones that neither SPEC.md nor README.md gives.

### Reading
- Every angle that's read is rounded to a whole arcsecond. An exact half goes away from zero, unless
  floating-point error leaves it just short, as it does 0.14125 degrees. A difference of exactly half
  a turn is positive.
- One cell that can't be read, or a column with an unknown name, refuses the whole file.
- Each sighting uses its own site and air. All are taken to be of one setup of the mount.
- Refraction is Saemundsson's formula. Sidereal time is the mean one, with UTC taken for UT1.
- The horizon is judged before refraction, so a star that only refraction lifts into view is rejected.
- A row repeats an earlier one if it has the same site, pier side, and hour angles and declinations of
  the star and the mount. Its name and air don't matter, and the same star at another time is a new
  sighting. Longitudes are one site if they're whole turns apart before or after rounding. If two ways
  of writing one would round apart, as -2.58875 and 357.41125 do, the sightings all go by the first.

### Fitting
- The mount needn't have been synced: IH and ID may be of any size, and are given within half a turn.
  Of the sets of terms that point the mount alike, it's the one with CH, NP and ME within 90 degrees.
- The weighted fit that outliers are judged against goes without a sighting that the others can't
  check, if it's more than 7 medians from where they put it, allowing for how unsure they are there.
  The median of an even number of residuals is the larger of the two in the middle. Each sighting of
  a star counts when outliers are judged, however many times it's centred.
- A repeat's residual is printed too.
- Only the final fit is judged poor or not, and by its figures as they're printed, so 120.0 isn't poor.
  The refusal gives each figure that's over with its limit, and names `--allow-poor`. That option lifts
  no other refusal. It puts `Warning: this fit is poor.` straight under the RMS line, and no mark in
  the model file.

### Warning
- Kept sightings on one side of the pier are of one star if they have the same rounded position of
  date, whatever their names. A right ascension of 360 is 0. If rows on that side give one J2000
  position several positions of date, the kept sightings at all of those are also judged as one star,
  whichever equinox they're written in. Each of a star's lines is warned of if the terms would take up
  more than three quarters of an error that they all share.
- The warnings about unchecked lines come first, then a lost side, and then swapped sides. Each
  sighting of a star counts toward the half that brings that last one.

### Saving
- `--out` is checked twice, and a file that can't be read for a check is refused. Before the input is
  read, the file is taken for sightings if it's the input itself, or if its first 64 KB name all the
  required columns. Whether it's a model or empty is judged after the input is read, so a mistake
  there is reported first. A file of blank lines isn't empty, and a change during the fit isn't
  noticed. For that second check, `/dev/stdout`, `/dev/stderr`, and 1 and 2 in `/dev/fd` or
  `/proc/self/fd` are devices even if they're sent to a file, which is only added to. Any other link
  is judged by the file behind it.

### Aiming
- A model that's read has its names in capitals. A value may have a sign or an exponent, but no comment
  after it. A `#` line may be indented, and needn't be UTF-8. The model is checked before the targets.
- `auto` is east for a star that's on the meridian, whether above the pole or below it.
- A target has a reading if `mount_ra` or `mount_dec` is filled in, so a header may name just one of
  them if it's always blank. A target that's out of reach still gets its `miss`.
- Reach is judged before the position is rounded, to a thousandth of an arcsecond. If the tube lies
  along the polar axis, every right ascension points at the target, and any one of them is given.
- A target's name is printed as in the report, so a control character or a line break in it is U+FFFD.
- A target that isn't aimed gets no message on standard error, since its row says why.
