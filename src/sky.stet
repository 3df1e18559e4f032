// Where a star appears from a site: sidereal time, the horizon and refraction.
//
// Directions are unit vectors in the site's equatorial frame, where x is on the meridian, y is east
// and z is the north celestial pole. In the horizon frame, x is south, y is east and z is up.
import vectors { Vec3, vec3 }
import extra/dual { Elementary }
import extra/space { Quat }
import ./angle { Angle, Difference, Latitude }

// Longitude is positive to the east.
pub data Site { latitude: Latitude, longitude: Angle }

pub type Hectopascals = F64 where 0.0 <= it <= 1200.0
pub type Celsius = F64 where -100.0 <= it <= 100.0
pub data Air { pressure: Hectopascals = 1010.0, temperature: Celsius = 10.0 }

// A position that turns with the stars, for the equinox of the date.
pub data Position { right_ascension: Angle, declination: Latitude }

// A position that's fixed to the site. The hour angle is positive to the west of the meridian.
pub data LocalPosition { hour_angle: Difference, declination: Latitude }

const j2000_unix_seconds = 946_728_000

// Returns the local mean sidereal time (Meeus, Astronomical Algorithms, 12.4). UTC stands in for
// UT1.
pub fn Site.sidereal_time(self, time: Moment) -> Angle {
  days = (time - Moment.from_seconds(j2000_unix_seconds)).float_seconds() / 86_400.0
  centuries = days / 36_525.0
  greenwich = 280.46061837
    + 360.98564736629 * days
    + 0.000387933 * centuries.powi(2)
    - centuries.powi(3) / 38_710_000.0
  angle.nearest(greenwich * F64(angle.degree) + F64(@longitude))
}

pub fn Position.local(self, sidereal_time: Angle) -> LocalPosition {
  hour_angle = angle.difference(sidereal_time, @right_ascension)
  LocalPosition { hour_angle, declination: @declination }
}

pub fn LocalPosition.among_stars(self, sidereal_time: Angle) -> Position {
  right_ascension = (sidereal_time - @hour_angle).floor_mod(angle.turn)
  Position { right_ascension, declination: @declination }
}

pub fn LocalPosition.direction(self) -> Vec3<F64> {
  direction(-angle.radians(@hour_angle), angle.radians(@declination))
}

fn direction(longitude: F64, latitude: F64) -> Vec3<F64> {
  Vec3.of(space.direction(longitude).scale(latitude.cos()), latitude.sin())
}

// These give a direction's angles in radians, in whichever frame it's in.
pub fn longitude_of<T: Elementary>(v: Vec3<T>) -> T { v.y.atan2(v.x) }

pub fn latitude_of<T: Elementary>(v: Vec3<T>) -> T { v.z.atan2(v.x.hypot(v.y)) }

fn Site.to_horizon(self) -> Quat<F64> {
  Quat.from_rotation_vector(vec3(0.0, angle.radians(@latitude - angle.quarter_turn), 0.0))
}

// Returns the altitude before refraction.
pub fn Site.altitude(self, star: LocalPosition) -> Difference {
  angle.from_radians(latitude_of(@to_horizon().rotate(star.direction())))
}

// Returns the direction in which a star is seen, once the air has lifted it toward the zenith.
pub fn Site.refracted(self, star: LocalPosition, air: Air) -> Vec3<F64> {
  require @altitude(star) >= 0

  to_horizon = @to_horizon()
  airless = to_horizon.rotate(star.direction())
  altitude = latitude_of(airless)
  to_horizon.inverse().rotate(direction(longitude_of(airless), altitude + air.refraction(altitude)))
}

// Saemundsson's formula (Meeus, 16.4), from a true altitude, in radians. Its last constant makes it
// zero at the zenith.
fn Air.refraction(self, altitude: F64) -> F64 {
  degrees = altitude.to_degrees()
  arcminutes = 1.02 / (degrees + 10.3 / (degrees + 5.11)).to_radians().tan() + 0.0019279
  density = @pressure / 1010.0 * 283.0 / (273.0 + @temperature)
  (arcminutes * density / 60.0).to_radians()
}
