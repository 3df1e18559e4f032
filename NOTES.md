# Notes

## Open questions about the spec
None.

## Rules that must always hold
1. Two angles are never more than half a turn apart: 359.9 and 0.1 degrees are 0.2 degrees apart.
2. A sighting below the horizon never takes part in a fit.
3. A sighting that was thrown out never comes back, so there are no more rounds than sightings.
4. I never get a model from fewer than 12 different sightings, however the longitude is written.
5. The terms are the least-squares fit of just the sightings that are shown as kept, after refraction.
6. A wrong star doesn't spoil my model without a warning, though even centred once it may cost me
   good sightings. A star that the other stars can't check is warned of, however many times I centre
   it. If all my sightings on one side of the pier are thrown out, I never get a model without a
   warning.
7. The model file holds the terms that were printed. `--out` never replaces anything but a model or an
   empty file, and a refused fit leaves my old model as it was.
8. Unless I allow it, a poor fit is never printed or saved, and my old model stays.
9. A fit that isn't poor is never refused as poor, and `--allow-poor` changes nothing about it.
10. By the model, every position I'm given points within one arcsecond of the refracted target, on
    the side shown.
11. I'm never given a position for a target below the horizon, and always for any other that's in
    reach.
12. Aiming changes no file.
13. A J2000 star is fitted, or aimed at, within one arcsecond of where the IAU 1976 angles put it at
    that row's time, before refraction. No other position is precessed.

## Other rules
- Every angle that's read is rounded to a whole arcsecond. An exact half goes away from zero, unless
  floating-point error leaves it just short, as it does 0.14125 degrees. A difference of exactly half
  a turn is positive.
- Rule 13 is measured from the J2000 position once it's rounded. Its position of date is rounded too,
  and that's the target of rule 10, and the star that the horizon, `auto` and repeats go by.
- Refraction is Saemundsson's formula. Sidereal time is the mean one, with UTC taken for UT1.
- The horizon is judged before refraction, so a star that only refraction lifts into view is rejected.
- The model file is `NAME=value` lines, and its terms mean the exact rotations. The tool doesn't warn
  when first-order corrections would do worse than the printed residuals.
- An outlier's residual is over 7 medians and over 5 arcseconds, though now and then that loses a good
  sighting. The median of an even number of residuals is the larger of the two in the middle.
- Each sighting of a star counts when outliers are judged, however many times it's centred.
- Each round judges outliers against a fit that gives far-off sightings less weight, so that wrong
  stars can't hide one another. That fit goes without a sighting that the others can't check, if it's
  more than 7 medians from where they put it, allowing for how unsure they are there. The printed
  terms and residuals come from the plain fit.
- A sighting that the others can't check is kept and warned of. That's one where the terms would take
  up more than three quarters of an error in it. The exit code is still 0.
- Kept sightings with the same position of date and pier side, once rounded, are of one star,
  whatever their names. A right ascension of 360 is 0. If the terms would take up more than three
  quarters of an error that they all share, each gets that warning too. No line is warned of twice.
- If rows on one side of the pier give one J2000 position several positions of date, the kept
  sightings at all of those are also judged as one star, whichever equinox they're written in.
- The warnings about a lost side and about swapped sides come after those about unchecked lines, in
  that order, and change nothing else. Each sighting of a star counts toward the half.
- A fit is poor if its RMS miss with the model is over 120.0, or any term's uncertainty is over 600.0.
  Both are judged as the report prints them, so 120.0 isn't poor. Only the final fit is judged.
- A poor fit is refused like any other. The message gives each figure that's over, with its limit and
  what to do about it, and names `--allow-poor`.
- With `--allow-poor`, a poor fit is printed and saved, with `Warning: this fit is poor.` straight
  under the RMS line. The model file has no such mark. The option lifts no other refusal.
- The mount needn't have been synced: IH and ID may be of any size, and are given within half a turn.
  Of the sets of terms that point the mount alike, it's the one with CH, NP and ME within 90 degrees.
- A row repeats an earlier one if it has the same site, pier side, and hour angles and declinations of
  the star and the mount. Its name and air don't matter. The same star at another time is a new sighting.
- Longitudes that are whole turns apart, before or after rounding, are one site. If two ways of
  writing one would round apart, as -2.58875 and 357.41125 do, the sightings all go by the first.
- The residual of an outlier or a repeat is printed too. A sighting below the horizon has none.
- A fit is also refused if the sightings can't tell the terms apart, as usually happens if they share
  one declination, or if the terms don't converge.
- One cell that can't be read, or a column with an unknown name, refuses the whole file.
- Each sighting uses its own site and air. All are taken to be of one setup of the mount.
- `--out` says that it would replace the sightings if the file is the input, or if its first 64 KB
  name all the required columns. It also refuses a file that it can't read to find out.
- Whether that file is a model is judged once the sightings have been read, so a mistake in them is
  reported first. A change to it during the fit isn't noticed. A file of blank lines isn't empty.
- `/dev/stdout` and `/dev/stderr` count as devices even if they're sent to a file, which is only added
  to. So do 1 and 2 in `/dev/fd` or `/proc/self/fd`. Any other link is judged by the file behind it.
- A model that's read has its names in capitals. A value may have a sign or an exponent, but no comment
  after it. A `#` line may be indented, and needn't be UTF-8. The model is checked before the targets.
- `auto` is east for a star that's on the meridian, whether above the pole or below it.
- A target has a reading if `mount_ra` or `mount_dec` is filled in, so a header may name just one of
  them if it's always blank. A target that's out of reach still gets its `miss`.
- Reach is judged before the position is rounded, to a thousandth of an arcsecond. If the tube lies
  along the polar axis, every right ascension points at the target, and any one of them is given.
- A target's name is printed as in the report, so a control character or a line break in it is U+FFFD.
- A target that isn't aimed gets no message on standard error, since its row says why.
