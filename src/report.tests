import extra/space
import ./made_up { Night }
import ./sightings { Sighting }
import ./sky { Air }

pub fn text_of(outcome: Outcome) -> Text { text(outcome, Quality(outcome)) }

// Returns the two figures in the report's second line: without the model, and with it.
fn rms_figures(outcome: Outcome) -> List<F64> {
  text_of(outcome).lines()[1].words().filter_map(word => word.to_float())
}

test "a mount that's a quarter turn out along the equator misses by a quarter turn" {
  var made = Night {
    air: Air { pressure: 0.0 },
    terms: model.perfect_mount,
    declinations: (-3600, 3600),
  }.sightings()

  for edit sighting in made {
    sighting.mount.hour_angle = angle.wrap(sighting.mount.hour_angle + angle.quarter_turn)
  }

  expect rms_figures(rounds.settle(made))[0].is_near(324_000.0, 100.0)
}

test "each RMS is of angles on the sky, however large they are" (
  seed: u64,
  index_errors: [angle.Difference; 2],
  is_noisy: Bool,
) {
  var terms = made_up.terms
  (terms[0], terms[1]) = (F64(index_errors[0]), F64(index_errors[1]))
  noise = if is_noisy { 20_000.0 } else { 0.0 }
  outcome = rounds.settle(Night { seed, terms, noise, air: Air { pressure: 0.0 } }.sightings())
  kept = outcome.entries.filter(entry => entry.is_kept()).map(entry => entry.sighting)
  without =
    kept.map(it => angle.arcseconds(space.angle_between(it.star.direction(), it.mount.direction())))
  left = made_up.observations(kept).map(it => F64(it.residual(outcome.fit.terms).total))
  for at, misses in [without, left] {
    expect rms_figures(outcome)[at]
      .is_near((misses.sum(it => it * it) / F64(kept.size)).sqrt(), 0.6)
  }
}

// From the north pole, a star's altitude is its declination.
fn answer_rows(rows: [Text], terms: Terms) -> List<Text> {
  header = "time,latitude,longitude,pressure,star,star_ra,star_dec,mount_ra,mount_dec,pier"
  cells = rows.map(row => "2027-01-07T21:00:00Z,90,0,0,{row}").join("\n")
  targets = sightings.parse_targets("{header}\n{cells}")
  answers(targets.map(target => aim.answer(target, terms))).lines().map(line => "{line}")
}

test "each answer has a row, and only an aimed one has a position" {
  rows: List<Text> = ["Up,360,0.1,0,0.2,west", "Down,0,-0.02,0,0,", "Pole,0,89.95,,,east"]
  expect answer_rows(rows, [1.0, -360.0, 0.0, 0.0, 0.0, 0.0]) == [
    "line,star,altitude,pier,mount_ra,mount_dec,miss,verdict",
    "2,Up,0.1,west,00:00:00.07,+00:00:00,720,aimed",
    "3,Down,-0.0,east,,,,below the horizon",
    "4,Pole,90.0,east,,,,out of reach",
  ]
}

test "a target's name is as in the report, and is only quoted where CSV needs it" {
  (written, shown) = each(
    (`" M42 "`, "M42"),
    ("=α Cen; #1", "=α Cen; #1"),
    (`"M31, core"`, `"M31, core"`),
    (`"The ""Pup"""`, `"The ""Pup"""`),
    ("\"R\u{1b}[2J\nB\u{200e}\"", "R\u{fffd}[2J\u{fffd}B"),
  )
  expect answer_rows(["{written},15,45,,,"], model.perfect_mount)[1]
    == "2,{shown},45.0,east,01:00:00.00,+45:00:00,,aimed"
}
