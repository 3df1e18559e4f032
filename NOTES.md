# Notes

## Open questions about the spec
- **Which epoch is a catalogue position in?** The spec corrects it for refraction alone, so it's taken
  to be the star's position of date (JNow). A J2000 position isn't precessed.
- **Which mount software loads the file?** The spec names none, so the file is plain `NAME=value`
  lines, with the usual six names for an equatorial mount.
- **Does that software apply the terms exactly, or to first order?** The fit is exact. Software that
  adds first-order corrections does worse than the printed residuals near the pole and with large
  terms, and the tool doesn't warn of it. README.md has the limit, and the exact steps.
- **How far is "far beyond the rest"?** More than 7 times the median residual, and more than 5
  arcseconds.
- **Should a sighting that the others can't check be left out?** It's kept, and the report warns of
  it. That's one that's alone on its side of the pier, or at its declination on a mount that doesn't
  flip. The terms bend to suit it, so if it's wrong, its residual needn't be far beyond the rest: a
  lone star that was 6 arcminutes off stayed in on about 1 made-up night in 16. Leaving it out would
  cost a good sighting on most nights, and the one that tells most about the mount. Two sightings of
  the same wrong star vouch for each other, and may get no warning.
- **Should a poor fit be refused?** The spec only refuses too few sightings, so it isn't: the exit code
  is 0 and `--out` replaces the old model, however large the RMS or the uncertainties. Without its
  `pier` column, the example leaves an RMS of 144 arcseconds and not 9. Stars at one declination can
  give terms that are ten degrees out, with uncertainties of one. A refusal would need a limit.
- **Is the horizon judged before or after refraction?** Before. A star that only refraction lifts
  into view is rejected, since the correction is least sure there.

## Rules that must always hold
1. Two angles are never more than half a turn apart: 359.9 and 0.1 degrees are 0.2 degrees apart.
2. A sighting below the horizon never takes part in a fit.
3. A sighting that was thrown out never comes back, so there are no more rounds than sightings.
4. I never get a model from fewer than 12 different sightings.
5. The terms are the least-squares fit of just the sightings that are shown as kept, after refraction.
6. A wrong star doesn't spoil my model without a warning, and doesn't take my good sightings with it.
7. The model file holds the terms that were printed. It never replaces my sightings, and a refused
   fit leaves my old model as it was.

## Other rules
- Every angle that's read is rounded to a whole arcsecond. A difference of exactly half a turn is
  positive.
- Refraction is Saemundsson's formula. Sidereal time is the mean one, with UTC taken for UT1.
- The median of an even number of residuals is the larger of the two in the middle.
- Each round judges outliers against a fit that gives far-off sightings less weight, so that wrong
  stars can't hide one another. That fit goes without a sighting that the others can't check, if it's
  more than 7 medians from where they put it, allowing for how unsure they are there. The printed
  terms and residuals come from the plain fit.
- A kept sighting is warned of if the terms would take up more than three quarters of an error in it.
  The exit code is still 0.
- The mount needn't have been synced: IH and ID may be of any size, and are given within half a turn.
  Of the sets of terms that point the mount alike, it's the one with CH, NP and ME within 90 degrees.
- A row repeats an earlier one if it has the same site, pier side, and hour angles and declinations of
  the star and the mount. Its name and air don't matter. The same star at another time is a new sighting.
- The residual of an outlier or a repeat is printed too. A sighting below the horizon has none.
- A fit is also refused if the sightings can't tell the terms apart, as usually happens if they share
  one declination, or if the terms don't converge.
- One cell that can't be read, or a column with an unknown name, refuses the whole file.
- Each sighting uses its own site and air. All are taken to be of one setup of the mount.
- `--out` takes a file for sightings if its first 64 KB name all the required columns. It also
  refuses a file that it can't read to find out.
