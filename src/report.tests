import ./made_up { Night }
import ./sightings { Sighting }

test "a term is rounded to a tenth, and is never a negative zero" {
  terms: Terms = [-0.04, 12.36, -12.34, 0.0, 0.0, 0.0]
  expect term_value(terms, :hour_angle_index) == "0.0"
  expect term_value(terms, :declination_index) == "12.4"
  expect term_value(terms, :collimation) == "-12.3"
}

// Returns the sightings of one night after those of another, as the lines of one file.
fn joined(first: Night, second: Night) -> List<Sighting> {
  var made = first.sightings() + second.sightings()
  for at, edit sighting in made { sighting.line = at + 2 }
  made
}

fn is_first_line_flagged(outcome: Outcome) -> Bool {
  not outcome.entries[0].is_kept() or text(outcome).contains("can't check line 2.")
}

test "a wrong star doesn't go unnoticed if it's the only one in the north" {
  south = Night {
    seed: u64(each(0..20)),
    count: 19,
    noise: 10.0,
    flips: false,
    declinations: (-20 * angle.degree, 35 * angle.degree),
  }

  north = Night { ..south, count: 1, declinations: (70 * angle.degree, 80 * angle.degree) }
  var made = joined(north, south)
  made[0].mount.hour_angle = angle.wrap(made[0].mount.hour_angle + 3600)
  expect is_first_line_flagged(rounds.settle(made))
}
