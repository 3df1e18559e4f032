import extra/dual { Dual }
import ./made_up { Tenths, TermSize }
import ./sky { Air, Site }

// The site is the north pole by default, where every star with a positive declination is up.
fn observe(
  star: LocalPosition,
  mount: LocalPosition,
  pier: PierSide = :east,
  pressure: sky.Hectopascals = 0.0,
  latitude: angle.Latitude = angle.quarter_turn,
) -> Observation {
  site = Site { latitude, longitude: 0 }
  sighting = Sighting {
    line: 2,
    name: "",
    site,
    air: Air { pressure },
    right_ascension: 0,
    star,
    mount,
    pier,
  }

  if sighting.is_below_horizon() { panic("the test's star is up") }
  Observation(sighting)
}

type Northern = angle.Latitude where it >= 0

test "the Jacobian has the textbook's six corrections" (
  hour_angle: angle.Difference,
  declination: Northern,
  pier: PierSide,
) {
  // At the pole itself, east is in no particular direction.
  if declination == angle.quarter_turn { return }
  at = LocalPosition { hour_angle, declination }
  miss = observe(at, at, pier).miss(Dual.variables(perfect_mount))
  (h, d) = (angle.radians(hour_angle), angle.radians(declination))
  flip = if pier == :east { 1.0 } else { -1.0 }
  west = [d.cos(), 0.0, flip, flip * d.sin(), -h.cos() * d.sin(), h.sin() * d.sin()]
  north = [0.0, flip, 0.0, 0.0, h.sin(), h.cos()]
  for term in 0..term_count {
    expect miss.y.d[term].is_near(-west[term], 1e-6)
    expect miss.z.d[term].is_near(north[term], 1e-6)
  }
}

test "a miss across the wrap in hour angle is small" {
  star = LocalPosition { hour_angle: angle.half_turn - 360, declination: 60 * angle.degree }
  mount = LocalPosition { ..star, hour_angle: 360 - angle.half_turn }
  expect observe(star, mount).residual(perfect_mount)
    == Residual { east: -360, north: 1, total: 360 }
}

test "a mount that points at the catalogue position is low by the refraction" {
  at = LocalPosition { hour_angle: 0, declination: 45 * angle.degree }
  expect observe(at, at, pressure: 1010.0).residual(perfect_mount)
    == Residual { east: 0, north: -61, total: 61 }
}

test "a mount at its pole has a residual and a Jacobian" {
  star = LocalPosition { hour_angle: 0, declination: angle.quarter_turn - 600 }
  observation = observe(star, LocalPosition { hour_angle: 5000, declination: angle.quarter_turn })
  expect observation.residual(perfect_mount) == Residual { east: 0, north: 600, total: 600 }
  miss = observation.miss(Dual.variables(perfect_mount))
  expect miss.y.d.all(slope => slope.abs() < 1.01) and miss.z.d.all(slope => slope.abs() < 1.01)
}

test "a mount that points directly away is half a turn off" {
  star = LocalPosition { hour_angle: 0, declination: 1000 }
  mount = LocalPosition { hour_angle: angle.half_turn, declination: -1000 }
  expect observe(star, mount).residual(perfect_mount).total == angle.half_turn
}

// Whether a mount with one error of 600 arcseconds, and that reads the visible pole, points 600
// arcseconds from the real pole along this hour angle.
fn is_axis_toward(hour_angle: angle.Difference, term: Term, latitude: angle.Latitude) -> Bool {
  pole = latitude.sign() * angle.quarter_turn
  star = LocalPosition { hour_angle, declination: pole - latitude.sign() * 600 }
  mount = LocalPosition { hour_angle: 0, declination: pole }
  var terms = perfect_mount
  terms[Int(term)] = 600.0
  observe(star, mount, latitude: latitude).residual(terms).total == 0
}

test "the polar axis is east of and below the north pole, but west of and above the south pole" {
  (east, west, above, below) = (-angle.quarter_turn, angle.quarter_turn, 0, angle.half_turn)
  (north, south) = (50 * angle.degree, -35 * angle.degree)
  expect is_axis_toward(east, :polar_azimuth, north)
    and is_axis_toward(below, :polar_elevation, north)
  expect is_axis_toward(west, :polar_azimuth, south)
    and is_axis_toward(above, :polar_elevation, south)
}

test "either sync puts the star dead center" (
  hour_angle: angle.Difference,
  declination: Northern,
  mount: LocalPosition,
  pier: PierSide,
) {
  observation = observe(LocalPosition { hour_angle, declination }, mount, pier)
  expect observation.syncs().all(terms => observation.residual(terms).total == 0)
}

test "upright terms point the mount in the same way" (
  sizes: [angle.Difference; 6],
  mount: LocalPosition,
  pier: PierSide,
) {
  terms = made_up.terms_of(sizes)
  observation = observe(LocalPosition { hour_angle: 0, declination: 0 }, mount, pier)
  expect (observation.pointing(upright(terms)) - observation.pointing(terms)).length() < 1e-12
}

// The next tests follow README.md's ways of applying a model, as a mount's software would.

// Returns how many arcseconds a place is from where the model says that the mount points. The place
// has x on the meridian, y to the west and z to the north.
fn gap(place: Vec3<F64>, terms: Terms, mount: LocalPosition, pier: PierSide) -> F64 {
  // This star's frame is the equatorial one, whose y is to the east.
  modeled = observe(LocalPosition { hour_angle: 0, declination: 0 }, mount, pier).pointing(terms)
  angle.arcseconds(space.angle_between(modeled, vec3(place.x, -place.y, place.z)))
}

fn in_radians(terms: Terms, pier: PierSide) -> Terms {
  var signed = terms
  for at, edit term in signed {
    term *= if pier == :west and 1 <= at <= 3 { -angle.radians(1) } else { angle.radians(1) }
  }

  signed
}

fn exact_gap(terms: Terms, mount: LocalPosition, pier: PierSide) -> F64 {
  gap(exact_place(terms, mount, pier), terms, mount, pier)
}

fn exact_place(terms: Terms, mount: LocalPosition, pier: PierSide) -> Vec3<F64> {
  [ih, id, ch, np, ma, me] = in_radians(terms, pier)
  (h, d) = (angle.radians(mount.hour_angle) + ih, angle.radians(mount.declination) + id)
  var x = ch.cos() * d.cos(), y = ch.sin(), z = ch.cos() * d.sin()
  (z, y) = made_up.turned(z, y, np)
  (x, y) = made_up.turned(x, y, h)
  (x, z) = made_up.turned(x, z, me)
  (y, z) = made_up.turned(y, z, ma)
  vec3(x, y, z)
}

// `h` and `d` are where the corrections for CH, NP, MA and ME are worked out.
fn first_order_gap(terms: Terms, mount: LocalPosition, pier: PierSide, h: F64, d: F64) -> F64 {
  [ih, id, ch, np, ma, me] = in_radians(terms, pier)
  hour_angle = angle.radians(mount.hour_angle)
    + ih
    + ch / d.cos()
    + (np - ma * h.cos() + me * h.sin()) * d.tan()
  declination = angle.radians(mount.declination) + id + ma * h.sin() + me * h.cos()
  place = vec3(
    declination.cos() * hour_angle.cos(),
    declination.cos() * hour_angle.sin(),
    declination.sin(),
  )
  gap(place, terms, mount, pier)
}

fn gap_at_reading(terms: Terms, mount: LocalPosition, pier: PierSide) -> F64 {
  first_order_gap(
    terms,
    mount,
    pier,
    angle.radians(mount.hour_angle),
    angle.radians(mount.declination),
  )
}

// A millionth of an arcsecond allows for rounding.
fn first_order_limit(terms: [F64], declination: F64) -> F64 {
  terms.sum(term => term.abs()).powi(2) / (300_000.0 * declination.cos().abs()) + 1e-6
}

test "the exact steps give the model's pointing, for terms of any size" (
  sizes: [angle.Difference; 6],
  mount: LocalPosition,
  pier: PierSide,
) {
  terms = made_up.terms_of(sizes)
  expect exact_gap(terms, mount, pier) < 1e-6
}

test "the first-order corrections are within their limit" (
  sizes: [TermSize; 6],
  mount: LocalPosition,
  pier: PierSide,
) {
  terms = made_up.terms_of(sizes)
  expect gap_at_reading(terms, mount, pier)
    <= first_order_limit(terms, angle.radians(mount.declination))
}

test "index errors that are added first don't count toward the limit, whatever their size" (
  index_errors: [angle.Difference; 2],
  sizes: [TermSize; 6],
  mount: LocalPosition,
  pier: PierSide,
) {
  var terms = made_up.terms_of(sizes)
  (terms[0], terms[1]) = (F64(index_errors[0]), F64(index_errors[1]))
  signed = in_radians(terms, pier)
  (h, d) =
    (angle.radians(mount.hour_angle) + signed[0], angle.radians(mount.declination) + signed[1])
  expect first_order_gap(terms, mount, pier, h, d) <= first_order_limit(terms[2..], d)
}

// Returns the largest gap at one declination, over each degree of hour angle and both pier sides.
fn worst_gap(terms: Terms, declination: angle.Latitude) -> F64 {
  var worst = 0.0
  for degrees in -179..=180 {
    mount = LocalPosition { hour_angle: degrees * angle.degree, declination }
    for pier in PierSide.all { worst = max(worst, gap_at_reading(terms, mount, pier)) }
  }

  worst
}

// One term alone, near the pole, comes closest.
test "the limit holds for each term alone, and is less than twice the worst gap" {
  var terms = perfect_mount
  at = each(0..term_count)
  terms[at] = 600.0
  limit = first_order_limit(terms, angle.radians(angle.quarter_turn - 480))
  expect worst_gap(terms, angle.quarter_turn - 480) <= limit
  if at >= 4 {
    expect worst_gap(terms, angle.quarter_turn - 480) > limit / 2.0
  }
}

test "the gaps are those in README.md's table" {
  declinations: [angle.Latitude; 3] = [162_000, 288_000, 321_480]
  rough: Terms = [0.0, 0.0, 600.0, 0.0, 1800.0, -1800.0]
  expect declinations.map(at => worst_gap(made_up.terms, at).round()) == [2.0, 7.0, 90.0]
  expect declinations.map(at => worst_gap(rough, at).round()) == [32.0, 149.0, 2204.0]
}

// The rest of this file checks the readings that point at a star against README.md's exact steps.

fn exact_direction(terms: Terms, mount: LocalPosition, pier: PierSide) -> Vec3<F64> {
  place = exact_place(terms, mount, pier)
  vec3(place.x, -place.y, place.z)
}

// A reading is tried at its two ends too, since that's where floating-point error could lose it.
fn expect_reachable(terms: Terms, mount: LocalPosition, pier: PierSide) {
  for declination in [mount.declination, angle.quarter_turn, -angle.quarter_turn] {
    star = exact_direction(terms, LocalPosition { ..mount, declination }, pier)
    readings = readings_for(star, pier, terms)
    expect not readings.is_empty()
    for reading in readings {
      expect angle.arcseconds(space.angle_between(exact_direction(terms, reading, pier), star))
        <= 1.0
    }

    // If this reading isn't over the pole, nor is the first, give or take its rounding.
    id = if pier == :east { terms[1] } else { -terms[1] }
    if wrapped(F64(declination) + id).abs() < F64(angle.quarter_turn) {
      expect wrapped(F64(readings[0].declination) + id).abs() <= F64(angle.quarter_turn) + 0.5
    }
  }
}

test "wherever a reading points is in reach, for terms of any size" (
  tenths: [Tenths; 6],
  mount: LocalPosition,
  pier: PierSide,
) {
  terms = made_up.terms_of_tenths(tenths)
  expect_reachable(terms, mount, pier)
}

// A quarter turn of CH puts the tube along the declination axis, and one of NP makes the two axes
// parallel.
test "wherever a reading points is in reach, even if the mount can only sweep a circle" {
  tilts = [0.0, 600.0, 323_999.9, 324_000.0, -324_000.0, 648_000.0]
  terms: Terms = [310.0, each(0.0, -240.0, 360_000.0), each(tilts), each(tilts), 180.0, -420.0]
  mount = LocalPosition { hour_angle: 5000, declination: each(0, -200_000) }
  expect_reachable(terms, mount, each(PierSide.all))
}

fn star_at(declination: angle.Latitude) -> Vec3<F64> {
  LocalPosition { hour_angle: 5000, declination }.direction()
}

test "a perfect mount reads the star's position, right up to the pole" (
  star: LocalPosition,
  pier: PierSide,
) {
  reading = readings_for(star.direction(), pier, perfect_mount)[0]
  expect reading.declination == star.declination
  if star.declination.abs() < angle.quarter_turn { expect reading == star }
}

test "CH and NP leave a patch around each pole that's out of reach" {
  (terms, pier): (Terms, PierSide) = ([0.0, 0.0, 600.0, 200.0, 0.0, 0.0], each(PierSide.all))
  for (edge, toward_pole) in [(angle.quarter_turn - 800, 1), (400 - angle.quarter_turn, -1)] {
    expect readings_for(star_at(edge), pier, terms)[0].declination
      == toward_pole * angle.quarter_turn
    expect readings_for(star_at(edge + toward_pole), pier, terms) == []
  }
}

test "ID keeps one side from the pole, and gives the other side two readings" {
  terms: Terms = [0.0, -600.0, 0.0, 0.0, 0.0, 0.0]
  expect readings_for(star_at(angle.quarter_turn - 599), :east, terms) == []
  expect readings_for(star_at(angle.quarter_turn - 100), :west, terms) == [
    LocalPosition { hour_angle: 5000, declination: angle.quarter_turn - 700 },
    LocalPosition { hour_angle: 5000 - angle.half_turn, declination: angle.quarter_turn - 500 },
  ]
}

test "a mount that was never synced may only reach a star from over the pole" {
  terms: Terms = [0.0, F64(angle.half_turn), 0.0, 0.0, 0.0, 0.0]
  expect readings_for(star_at(1000), each(PierSide.all), terms)
    == [LocalPosition { hour_angle: 5000 - angle.half_turn, declination: -1000 }]
}
