# Notes

## Open questions about the spec
- **Which epoch is a catalogue position in?** The spec corrects it for refraction alone, so it's taken
  to be the star's position of date (JNow). A J2000 position isn't precessed.
- **Which mount software loads the file?** The spec names none, so the file is plain `NAME=value`
  lines, with the usual six names for an equatorial mount.
- **How far is "far beyond the rest"?** More than 7 times the median residual, and more than 5
  arcseconds.
- **Is the horizon judged before or after refraction?** Before. A star that only refraction lifts
  into view is rejected, since the correction is least sure there.

## Rules that must always hold
1. Two angles are never more than half a turn apart: 359.9 and 0.1 degrees are 0.2 degrees apart.
2. A sighting below the horizon never takes part in a fit.
3. A sighting that was thrown out never comes back, so there are no more rounds than sightings.
4. I never get a model from fewer than 12 sightings.
5. The terms are the least-squares fit of just the sightings that are shown as kept, after refraction.
6. A wrong star doesn't spoil my model, and doesn't take my good sightings with it.
7. The model file holds the terms that were printed. It never replaces my sightings, and a refused
   fit leaves my old model as it was.
