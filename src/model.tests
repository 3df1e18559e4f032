import extra/dual { Dual }
import ./sightings { PierSide }
import ./sky { Air, LocalPosition, Site }

// From the pole, every star with a positive declination is up.
fn observe(
  star: LocalPosition,
  mount: LocalPosition,
  pier: PierSide = :east,
  pressure: sky.Hectopascals = 0.0,
) -> Observation {
  site = Site { latitude: angle.quarter_turn, longitude: 0 }
  sighting = Sighting { line: 2, name: "", site, air: Air { pressure }, star, mount, pier }
  if sighting.is_below_horizon() { panic("the test's star is up") }
  Observation(sighting)
}

type Northern = angle.Latitude where it >= 0

test "the Jacobian has the textbook's six corrections" (
  hour_angle: angle.Difference,
  declination: Northern,
  pier: PierSide,
) {
  // At the pole itself, east is in no particular direction.
  if declination == angle.quarter_turn { return }
  at = LocalPosition { hour_angle, declination }
  miss = observe(at, at, pier).miss(Dual.variables(perfect_mount))
  (h, d) = (angle.radians(hour_angle), angle.radians(declination))
  flip = if pier == :east { 1.0 } else { -1.0 }
  west = [d.cos(), 0.0, flip, flip * d.sin(), -h.cos() * d.sin(), h.sin() * d.sin()]
  north = [0.0, flip, 0.0, 0.0, h.sin(), h.cos()]
  for term in 0..term_count {
    expect miss.y.d[term].is_near(-west[term], 1e-6)
    expect miss.z.d[term].is_near(north[term], 1e-6)
  }
}

test "a miss across the wrap in hour angle is small" {
  star = LocalPosition { hour_angle: angle.half_turn - 360, declination: 60 * angle.degree }
  mount = LocalPosition { ..star, hour_angle: 360 - angle.half_turn }
  expect observe(star, mount).residual(perfect_mount)
    == Residual { east: -360, north: 1, total: 360 }
}

test "a mount that points at the catalogue position is low by the refraction" {
  at = LocalPosition { hour_angle: 0, declination: 45 * angle.degree }
  expect observe(at, at, pressure: 1010.0).residual(perfect_mount)
    == Residual { east: 0, north: -61, total: 61 }
}

test "a mount at its pole has a residual and a Jacobian" {
  star = LocalPosition { hour_angle: 0, declination: angle.quarter_turn - 600 }
  observation = observe(star, LocalPosition { hour_angle: 5000, declination: angle.quarter_turn })
  expect observation.residual(perfect_mount) == Residual { east: 0, north: 600, total: 600 }
  miss = observation.miss(Dual.variables(perfect_mount))
  expect miss.y.d.all(slope => slope.abs() < 1.01) and miss.z.d.all(slope => slope.abs() < 1.01)
}

test "a mount that points directly away is half a turn off" {
  star = LocalPosition { hour_angle: 0, declination: 1000 }
  mount = LocalPosition { hour_angle: angle.half_turn, declination: -1000 }
  expect observe(star, mount).residual(perfect_mount).total == angle.half_turn
}

// Whether a mount with one error of 600 arcseconds, and that reads the visible pole, points 600
// arcseconds from the real pole along this hour angle.
fn is_axis_toward(hour_angle: angle.Difference, term: Term, latitude: angle.Latitude) -> Bool {
  pole = latitude.sign() * angle.quarter_turn
  star = LocalPosition { hour_angle, declination: pole - latitude.sign() * 600 }
  mount = LocalPosition { hour_angle: 0, declination: pole }
  site = Site { latitude, longitude: 0 }
  sighting = Sighting {
    line: 2,
    name: "",
    site,
    air: Air { pressure: 0.0 },
    star,
    mount,
    pier: :east,
  }

  if sighting.is_below_horizon() { panic("the test's star is up") }
  var terms = perfect_mount
  terms[Int(term)] = 600.0
  Observation(sighting).residual(terms).total == 0
}

test "the polar axis is east of and below the north pole, but west of and above the south pole" {
  (east, west, above, below) = (-angle.quarter_turn, angle.quarter_turn, 0, angle.half_turn)
  (north, south) = (50 * angle.degree, -35 * angle.degree)
  expect is_axis_toward(east, :polar_azimuth, north)
    and is_axis_toward(below, :polar_elevation, north)
  expect is_axis_toward(west, :polar_azimuth, south)
    and is_axis_toward(above, :polar_elevation, south)
}

test "either sync puts the star dead center" (
  hour_angle: angle.Difference,
  declination: Northern,
  mount: LocalPosition,
  pier: PierSide,
) {
  observation = observe(LocalPosition { hour_angle, declination }, mount, pier)
  expect observation.syncs().all(terms => observation.residual(terms).total == 0)
}
