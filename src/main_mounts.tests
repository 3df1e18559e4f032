// Tests of the whole command: finding the terms of made-up mounts.
import server/scenarios { read_file, run_command }
import ./angle
import ./made_up { Night, TermSize }
import ./main { with_tool }
import ./model { Terms }
import ./sightings
import ./sky { Air }

// The parts of a report that differ between nights. Each residual is a row from East to Verdict.
data Findings { warnings: List<Text>, residuals: List<Text> }

// Runs the tool on the sightings of a mount whose terms are known. The report and the model file
// have to agree, and to be right up to the rounding of the readings.
fn expect_mount_is_found(made: [sightings.Sighting], known: Terms) -> Findings {
  ran = run_command("- --out new.model", input: made_up.csv(made))
  expect ran.exit_code == 0 and ran.stderr == ""
  paragraphs = ran.stdout.split_text("\n\n").list()
  [summary, .., term_table, residual_table] = paragraphs else panic("a report has those")
  (term_rows, residual_rows) = (term_table.lines(), residual_table.lines())
  saved = read_file("new.model") else ""
  expect summary.lines().size == 2 and term_rows.size == 7 and residual_rows.size == 1 + made.size
  expect term_table.starts_with("Term") and saved.lines().size == 7
  for at, code in ["IH", "ID", "CH", "NP", "MA", "ME"] {
    row = term_rows[1 + at].words().list()
    expect row[0] == code and saved.lines()[1 + at] == "{code}={row[1]}"
    expect row[1].to_float() is some(value) and value.is_near(known[at], 1.0)
  }

  Findings {
    warnings: paragraphs[1..paragraphs.size - 2].map(paragraph => "{paragraph}"),
    residuals: residual_rows[1..].map(row => row.words().list()[2..].join(" ")),
  }
}

fn Findings.are_all_on_target(self) -> Bool {
  @residuals.all(residual => residual.ends_with(" 0 kept") or residual.ends_with(" 1 kept"))
}

fn expect_clean_fit(made: [sightings.Sighting], known: Terms) {
  found = expect_mount_is_found(made, known)
  expect found.are_all_on_target() and found.warnings == []
}

type Southern = angle.Latitude where it < 0

test "a known mount is found from a southern site, in any air" (
  seed: u64,
  latitude: Southern,
  longitude: angle.Angle,
  air: Air,
  sizes: [TermSize; 6],
) with scenarios {
  terms = made_up.terms_of(sizes)
  made = Night { seed, latitude, longitude, air, terms, count: 60 }.sightings()
  with_tool(() => expect_clean_fit(made, terms))
}

test "a known mount is found with readings near either pole" (
  seed: u64,
  is_southern: Bool,
  sizes: [TermSize; 6],
) with scenarios {
  (terms, latitude) = (made_up.terms_of(sizes), made_up.latitude(is_southern))
  made = Night { seed, latitude, terms, count: 60, near_pole: 20 }.sightings()
  with_tool(() => expect_clean_fit(made, terms))
}

test "a reading that an index error takes over the pole is used" with scenarios {
  toward_pole = each(1, -1)
  terms: Terms = [310.0, F64(-1800 * toward_pole), 95.0, -60.0, 180.0, -420.0]
  made = Night {
    latitude: toward_pole * 140_000,
    terms,
    count: 60,
    near_pole: 20,
    flips: false,
  }.sightings()

  // The mount doesn't flip, so over half of its sightings are on the side that auto wouldn't
  // choose.
  expect made.any(sighting => sighting.pier == :west)
  expect made.count(it => (it.pier == :west) != (it.star.hour_angle < 0)) > 30
  with_tool(() => {
    found = expect_mount_is_found(made, terms)
    expect found.are_all_on_target()
    expect found.warnings == [
      "Warning: east and west may be swapped. A star that's still rising usually has pier west.",
    ]
  })
}

test "each sighting has its own site and air" with scenarios {
  mountain = Night {
    seed: 2,
    latitude: -108_000,
    longitude: -254_000,
    air: Air { pressure: 600.0 },
  }

  with_tool(() => expect_clean_fit(Night {}.sightings() + mountain.sightings(), made_up.terms))
}

test "a wrong star in the south is reported, with the way that it's off" with scenarios {
  var made = Night {
    latitude: made_up.southern_latitude,
    count: 60,
    terms: model.perfect_mount,
    air: Air { pressure: 0.0 },
  }.sightings()

  made[0].mount.declination += 3600
  with_tool(() => {
    Findings { warnings, residuals } = expect_mount_is_found(made, model.perfect_mount)
    expect warnings == []
    expect residuals[0] == "0 3600 3600 outlier in round 1"
    expect residuals[1..].all(row => row == "0 0 0 kept")
  })
}
