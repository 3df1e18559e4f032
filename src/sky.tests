import time

fn moment(text: Str) -> Moment { time.parse(text) else panic("that's a time") }

// Meeus's example 12.b gives 128.7378734 degrees.
test "sidereal time matches the textbook's, and is later to the east" {
  at = moment("1987-04-10T19:21:00Z")
  expect Site { latitude: 0, longitude: 0 }.sidereal_time(at) == 463_456
  expect Site { latitude: 0, longitude: 3600 }.sidereal_time(at) == 467_056
}

// Meeus's example 13.b has Venus from Washington, at an hour angle of 64.352133 degrees and an
// altitude of 15.1249. It uses apparent sidereal time, which was 3.5 arcseconds behind the mean.
test "hour angle and altitude match the textbook's" {
  washington = Site { latitude: 140_117, longitude: -277_436 }
  venus = Position { right_ascension: 1_250_350, declination: -24_192 }
  local = venus.local(washington.sidereal_time(moment("1987-04-10T19:21:00Z")))
  expect (local.hour_angle - 231_671).abs() <= 1
  expect (washington.altitude(local) - 54_447).abs() <= 1
}

test "altitude follows the cosine rule" (site: Site, star: LocalPosition) {
  latitude = angle.radians(site.latitude)
  declination = angle.radians(star.declination)
  sine = latitude.sin() * declination.sin()
    + latitude.cos() * declination.cos() * angle.radians(star.hour_angle).cos()
  expect angle.radians(site.altitude(star)).sin().is_near(sine, 3e-6)
}

fn lift_in_arcseconds(air: Air, degrees: F64) -> F64 {
  angle.arcseconds(air.refraction(degrees.to_radians()))
}

test "refraction is 29 arcminutes at the horizon, 1 halfway up, and nothing overhead" {
  expect lift_in_arcseconds(Air {}, 0.0).is_near(1739.0, 0.5)
  expect lift_in_arcseconds(Air {}, 45.0).is_near(60.9, 0.1)
  expect lift_in_arcseconds(Air {}, 90.0).is_near(0.0, 0.001)
}

test "thin air refracts less, and cold air more" {
  expect lift_in_arcseconds(Air { pressure: 0.0 }, 45.0) == 0.0
  expect lift_in_arcseconds(Air { pressure: 505.0 }, 45.0).is_near(30.4, 0.1)
  expect lift_in_arcseconds(Air { temperature: -20.0 }, 45.0).is_near(68.1, 0.1)
}

test "refraction moves a star straight toward the zenith" (site: Site, star: LocalPosition) {
  if site.altitude(star) < 0 { return }
  zenith = LocalPosition { hour_angle: 0, declination: site.latitude }.direction()
  seen = site.refracted(star, Air {})
  moved = space.angle_between(star.direction(), seen)
  rose = space.angle_between(zenith, star.direction()) - space.angle_between(zenith, seen)
  expect moved.is_near(rose, 1e-9)
  expect moved.is_near(Air {}.refraction(angle.radians(site.altitude(star))), 1e-6)
}

test "the first and last dates have a sidereal time" (site: Site) {
  _ = site.sidereal_time(moment(each("0000-01-01T00:00:00Z", "9999-12-31T23:59:59Z")))
}
