import time
import ./made_up { turned }

fn moment(text: Str) -> Moment { time.parse(text) else panic("that's a time") }

// Meeus's example 12.b gives 128.7378734 degrees.
test "sidereal time matches the textbook's, and is later to the east" {
  at = moment("1987-04-10T19:21:00Z")
  expect Site { latitude: 0, longitude: 0 }.sidereal_time(at) == 463_456
  expect Site { latitude: 0, longitude: 3600 }.sidereal_time(at) == 467_056
}

// Meeus's example 13.b has Venus from Washington, at an hour angle of 64.352133 degrees and an
// altitude of 15.1249. It uses apparent sidereal time, which was 3.5 arcseconds behind the mean.
test "hour angle and altitude match the textbook's" {
  washington = Site { latitude: 140_117, longitude: -277_436 }
  venus = Position { right_ascension: 1_250_350, declination: -24_192 }
  local = venus.local(washington.sidereal_time(moment("1987-04-10T19:21:00Z")))
  expect (local.hour_angle - 231_671).abs() <= 1
  expect (washington.altitude(local) - 54_447).abs() <= 1
}

test "altitude follows the cosine rule" (site: Site, star: LocalPosition) {
  latitude = angle.radians(site.latitude)
  declination = angle.radians(star.declination)
  sine = latitude.sin() * declination.sin()
    + latitude.cos() * declination.cos() * angle.radians(star.hour_angle).cos()
  expect angle.radians(site.altitude(star)).sin().is_near(sine, 3e-6)
}

fn lift_in_arcseconds(air: Air, degrees: F64) -> F64 {
  angle.arcseconds(air.refraction(degrees.to_radians()))
}

test "refraction is 29 arcminutes at the horizon, 1 halfway up, and nothing overhead" {
  expect lift_in_arcseconds(Air {}, 0.0).is_near(1739.0, 0.5)
  expect lift_in_arcseconds(Air {}, 45.0).is_near(60.9, 0.1)
  expect lift_in_arcseconds(Air {}, 90.0).is_near(0.0, 0.001)
}

test "thin air refracts less, and cold air more" {
  expect lift_in_arcseconds(Air { pressure: 0.0 }, 45.0) == 0.0
  expect lift_in_arcseconds(Air { pressure: 505.0 }, 45.0).is_near(30.4, 0.1)
  expect lift_in_arcseconds(Air { temperature: -20.0 }, 45.0).is_near(68.1, 0.1)
}

test "refraction moves a star straight toward the zenith" (site: Site, star: LocalPosition) {
  if site.altitude(star) < 0 { return }
  zenith = LocalPosition { hour_angle: 0, declination: site.latitude }.direction()
  seen = site.refracted(star, Air {})
  moved = space.angle_between(star.direction(), seen)
  rose = space.angle_between(zenith, star.direction()) - space.angle_between(zenith, seen)
  expect moved.is_near(rose, 1e-9)
  expect moved.is_near(Air {}.refraction(angle.radians(site.altitude(star))), 1e-6)
}

test "the first and last dates have a sidereal time" (site: Site) {
  _ = site.sidereal_time(moment(each("0000-01-01T00:00:00Z", "9999-12-31T23:59:59Z")))
}

// Meeus's example 21.b takes Theta Persei to 41.547214 and 49.348483 degrees.
test "precession matches the textbook's" {
  theta_persei = Position { right_ascension: 147_795, declination: 177_220 }
  expect precessed(theta_persei, moment("2028-11-13T04:33:36Z"))
    == Position { right_ascension: 149_570, declination: 177_655 }
}

test "nothing has moved at the start of 2000" (star: Position) {
  expect precessed(star, moment("2000-01-01T12:00:00Z"))
    == Position { ..star, right_ascension: star.right_ascension.floor_mod(angle.turn) }
}

// From the year 0 to the year 9999, which are the times that can be read.
type UnixSeconds = Int where -62_167_219_200 <= it <= 253_402_300_799

// Makes the three turns one at a time, and rounds nothing.
fn plainly_precessed(star: Position, unix_seconds: Int) -> Vec3<F64> {
  t = (F64(unix_seconds) / 86_400.0 - 10_957.5) / 36_525.0
  zeta = ((0.017998 * t + 0.30188) * t + 2306.2181) * t / 3600.0
  theta = ((-0.041833 * t - 0.42665) * t + 2004.3109) * t / 3600.0
  z = ((0.018203 * t + 1.09468) * t + 2306.2181) * t / 3600.0
  start = unit_vector(star)
  var a = start.x, b = start.y, c = start.z
  (a, b) = turned(a, b, zeta.to_radians())
  (a, c) = turned(a, c, theta.to_radians())
  (a, b) = turned(a, b, z.to_radians())
  vec3(a, b, c)
}

fn unit_vector(star: Position) -> Vec3<F64> {
  (alpha, delta) = (angle.radians(star.right_ascension), angle.radians(star.declination))
  vec3(delta.cos() * alpha.cos(), delta.cos() * alpha.sin(), delta.sin())
}

// Rounding two angles moves a star by up to half the diagonal of a square arcsecond.
fn expect_only_rounding(star: Position, unix_seconds: Int) {
  of_date = precessed(star, Moment.from_seconds(unix_seconds))
  error = space.angle_between(unit_vector(of_date), plainly_precessed(star, unix_seconds))
  expect angle.arcseconds(error) < 0.708 and 0 <= of_date.right_ascension < angle.turn
}

test "any star is precessed to within an arcsecond, at any time" (star: Position, at: UnixSeconds) {
  expect_only_rounding(star, at)
}

test "a star is precessed from a pole, or onto one" (at: UnixSeconds, right_ascension: Angle) {
  side = each(1, -1)
  expect_only_rounding(Position { right_ascension, declination: side * angle.quarter_turn }, at)

  // The pole's own height, in each of the three directions of J2000, says where it was then.
  pole = vec3(
    plainly_precessed(Position { right_ascension: 0, declination: 0 }, at).z,
    plainly_precessed(Position { right_ascension: angle.quarter_turn, declination: 0 }, at).z,
    plainly_precessed(Position { right_ascension: 0, declination: angle.quarter_turn }, at).z,
  ).scale(F64(side))

  star = Position {
    right_ascension: angle.from_radians(longitude_of(pole)),
    declination: angle.from_radians(latitude_of(pole)),
  }

  expect_only_rounding(star, at)
  expect side * precessed(star, Moment.from_seconds(at)).declination >= angle.quarter_turn - 1
}
