import ./made_up { Night }
import ./sightings { Sighting }
import ./sky { Air }

test "a term is rounded to a tenth, and is never a negative zero" {
  terms: Terms = [-0.04, 12.36, -12.34, 0.0, 0.0, 0.0]
  expect term_value(terms, :hour_angle_index) == "0.0"
  expect term_value(terms, :declination_index) == "12.4"
  expect term_value(terms, :collimation) == "-12.3"
}

// Joins two lists, and numbers their lines afresh.
fn in_one_file(first: [Sighting], second: [Sighting]) -> List<Sighting> {
  var made = first + second
  for at, edit sighting in made { sighting.line = at + 2 }
  made
}

fn is_first_line_flagged(outcome: Outcome) -> Bool {
  not outcome.entries[0].is_kept() or text(outcome).contains("can't check line 2.")
}

test "a wrong star doesn't go unnoticed if it's the only one in the north" {
  south = Night {
    seed: u64(each(0..20)),
    count: 19,
    noise: 10.0,
    flips: false,
    declinations: (-20 * angle.degree, 35 * angle.degree),
  }

  north = Night { ..south, count: 1, declinations: (70 * angle.degree, 80 * angle.degree) }
  var made = in_one_file(north.sightings(), south.sightings())
  made[0].mount.hour_angle = angle.wrap(made[0].mount.hour_angle + 3600)
  expect is_first_line_flagged(rounds.settle(made))
}

type Step = Int where -1 <= it <= 1
type Few = Int where 1 <= it <= 3

// The wrong star is one of a few that stand apart: in the north, or across the pier from the rest.
test "a wrong star is thrown out or warned of, or else does little harm" (
  seed: u64,
  few: Few,
  is_across_pier: Bool,
  west: Step,
  north: Step,
) {
  south = Night {
    seed,
    count: 16,
    noise: 10.0,
    flips: false,
    declinations: (-20 * angle.degree, 35 * angle.degree),
  }

  apart = if is_across_pier {
    Night { seed: seed +% 1, count: 30, noise: 10.0 }.sightings().filter(it => it.pier == :west)
  } else {
    Night { ..south, declinations: (60 * angle.degree, 80 * angle.degree) }.sightings()
  }

  right = in_one_file(apart.first_items(few), south.sightings())
  var made = copy right
  error = each(400, 1200, 3600)
  made[0].mount.hour_angle = angle.wrap(made[0].mount.hour_angle + west * error)
  made[0].mount.declination += north * error
  outcome = rounds.settle(made)
  if is_first_line_flagged(outcome) { return }
  for observation in made_up.observations(right) {
    expect observation.residual(outcome.fit.terms).total < 240
  }
}

test "a long night from all over the sky has no warning" {
  made = Night { seed: u64(each(0..20)), count: 60, flips: each(true, false) }.sightings()
  expect warnings(rounds.settle(made)) == ""
}

// Returns the two figures in the report's second line: without the model, and with it.
fn rms_figures(made: [Sighting]) -> List<F64> {
  text(rounds.settle(made)).lines()[1].words().filter_map(word => word.to_float())
}

test "a mount that's a quarter turn out along the equator misses by a quarter turn" {
  var made = Night {
    air: Air { pressure: 0.0 },
    terms: model.perfect_mount,
    declinations: (-3600, 3600),
  }.sightings()

  for edit sighting in made {
    sighting.mount.hour_angle = angle.wrap(sighting.mount.hour_angle + angle.quarter_turn)
  }

  expect rms_figures(made)[0].is_near(324_000.0, 100.0)
}
