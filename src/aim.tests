import ./made_up { Night, Tenths }
import ./sightings { PierSide }
import ./sky { Air, Site }

test "any target is aimed within an arcsecond, or else has no position" (
  target: Target,
  tenths: [Tenths; 6],
) {
  terms = made_up.terms_of_tenths(tenths)
  answered = answer(target, terms)
  is_up = target.altitude() >= 0
  expect (answered.verdict is :below_horizon) == not is_up
  expect (answered.miss is not none) == (is_up and target.reading is not none)
  expect answer(Target { ..target, reading: none }, terms).verdict == answered.verdict
  if is_up and answered.verdict is :aimed(position) {
    expect Observation(target.sighting(position)).separation(terms) <= 1.0
    expect answer(Target { ..target, reading: position }, terms).miss is some(0 | 1)
  }
}

// The made-up mount's readings come from spherical trigonometry, and not from the model.
test "a made-up mount is sent to the readings at which it centred its stars" (
  seed: u64,
  is_southern: Bool,
  air: Air,
  sizes: [made_up.TermSize; 6],
) {
  (terms, latitude) = (made_up.terms_of(sizes), made_up.latitude(is_southern))
  made = Night { seed, latitude, air, terms, near_pole: 10 }.sightings()
  for sighting in made {
    target = Target {
      ..airless_target(0, sighting.pier),
      site: sighting.site,
      air,
      star: sighting.star.among_stars(0),
      reading: sighting.mount.among_stars(0),
    }

    answered = answer(target, terms)
    expect answered.miss is some(0 | 1)

    // A reading of just 90 degrees may have been rounded down to that, from out of reach.
    expect answered.verdict is :aimed(_) or sighting.mount.declination.abs() == angle.quarter_turn

    // Near the pole, the star may have been centred at the other of two readings.
    if target.star.declination.abs() <= 75 * angle.degree {
      expect answered.verdict is :aimed(position) and position == target.reading
    }
  }
}

fn airless_target(declination: angle.Latitude, pier: PierSide) -> Target {
  Target {
    line: 2,
    name: "",
    site: Site { latitude: 50 * angle.degree, longitude: 0 },
    air: Air { pressure: 0.0 },
    sidereal_time: 0,
    star: Position { right_ascension: 0, declination },
    reading: none,
    pier,
  }
}

test "a target on the horizon is aimed, and one an arcsecond below it isn't" {
  on_horizon = airless_target(-40 * angle.degree, :east)
  expect answer(on_horizon, model.perfect_mount).verdict == :aimed(on_horizon.star)
  below = Target { ..airless_target(-40 * angle.degree - 1, :east), air: Air {} }
  expect answer(below, model.perfect_mount).verdict == :below_horizon
}

test "a target that only the other side could reach is out of reach, but still has its miss" {
  terms: Terms = [0.0, -600.0, 0.0, 0.0, 0.0, 0.0]
  reading = Position { right_ascension: 0, declination: angle.quarter_turn }
  east = Target { ..airless_target(angle.quarter_turn - 100, :east), reading }
  expect answer(east, terms) == Answer { target: east, verdict: :out_of_reach, miss: 500 }
  expect answer(Target { ..east, pier: :west }, terms).verdict
    == :aimed(Position { right_ascension: 0, declination: angle.quarter_turn - 700 })
}

test "reach is judged before the position is rounded" {
  target = airless_target(angle.quarter_turn - 600, :east)
  expect answer(target, [0.0, -600.2, 0.0, 0.0, 0.0, 0.0]).verdict == :out_of_reach
  expect answer(target, [0.0, -599.8, 0.0, 0.0, 0.0, 0.0]).verdict
    == :aimed(Position { right_ascension: 0, declination: angle.quarter_turn })
}

test "two roundings that add up on parallel axes still give a position" {
  halves = [0.5, -0.5]
  terms: Terms = [each(halves), each(halves), 0.0, each(324_000.0, 323_999.9), 0.0, 0.0]
  expect answer(airless_target(0, each(PierSide.all)), terms).verdict is :aimed(_)
}
