import extra/space
import ./made_up { Night }
import ./sky { Air }

pub fn text_of(outcome: Outcome) -> Text { text(outcome, Quality(outcome)) }

// Returns the two figures in the report's second line: without the model, and with it.
fn rms_figures(outcome: Outcome) -> List<F64> {
  text_of(outcome).lines()[1].words().filter_map(word => word.to_float())
}

test "a mount that's a quarter turn out along the equator misses by a quarter turn" {
  var made = Night {
    air: Air { pressure: 0.0 },
    terms: model.perfect_mount,
    declinations: (-3600, 3600),
  }.sightings()

  for edit sighting in made {
    sighting.mount.hour_angle = angle.wrap(sighting.mount.hour_angle + angle.quarter_turn)
  }

  expect rms_figures(rounds.settle(made))[0].is_near(324_000.0, 100.0)
}

test "each RMS is of angles on the sky, however large they are" (
  seed: u64,
  index_errors: [angle.Difference; 2],
  is_noisy: Bool,
) {
  var terms = made_up.terms
  (terms[0], terms[1]) = (F64(index_errors[0]), F64(index_errors[1]))
  noise = if is_noisy { 20_000.0 } else { 0.0 }
  outcome = rounds.settle(Night { seed, terms, noise, air: Air { pressure: 0.0 } }.sightings())
  kept = outcome.entries.filter(entry => entry.is_kept()).map(entry => entry.sighting)
  without =
    kept.map(it => angle.arcseconds(space.angle_between(it.star.direction(), it.mount.direction())))
  left = made_up.observations(kept).map(it => F64(it.residual(outcome.fit.terms).total))
  for at, misses in [without, left] {
    expect rms_figures(outcome)[at]
      .is_near((misses.sum(it => it * it) / F64(kept.size)).sqrt(), 0.6)
  }
}
