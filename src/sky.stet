// Where a star appears from a site: precession, sidereal time, the horizon and refraction.
//
// Directions are unit vectors in the site's equatorial frame, where x is on the meridian, y is east
// and z is the north celestial pole. In the horizon frame, x is south, y is east and z is up.
import vectors { Vec3, vec3 }
import extra/dual { Elementary }
import extra/space { Quat }
import ./angle { Angle, Difference, Latitude }

// Longitude is positive to the east.
pub data Site { latitude: Latitude, longitude: Angle }

pub type Hectopascals = F64 where 0.0 <= it <= 1200.0
pub type Celsius = F64 where -100.0 <= it <= 100.0
pub data Air { pressure: Hectopascals = 1010.0, temperature: Celsius = 10.0 }

// A position that turns with the stars. It's for the equinox of the date, unless it's called J2000.
pub data Position { right_ascension: Angle, declination: Latitude }

// A position that's fixed to the site. The hour angle is positive to the west of the meridian.
pub data LocalPosition { hour_angle: Difference, declination: Latitude }

const j2000_unix_seconds = 946_728_000
const days_per_century = 36_525.0

fn days_since_j2000(time: Moment) -> F64 {
  (time - Moment.from_seconds(j2000_unix_seconds)).float_seconds() / 86_400.0
}

// Returns a J2000 position's position of date, by the IAU 1976 angles (Meeus, 21.3).
pub fn precessed(j2000: Position, time: Moment) -> Position {
  t = days_since_j2000(time) / days_per_century
  zeta = 2306.2181 * t + 0.30188 * t.powi(2) + 0.017998 * t.powi(3)
  theta = 2004.3109 * t - 0.42665 * t.powi(2) - 0.041833 * t.powi(3)
  z = 2306.2181 * t + 1.09468 * t.powi(2) + 0.018203 * t.powi(3)
  arcsecond = angle.radians(1)
  precession = Quat.from_euler(:zyz, z * arcsecond, -theta * arcsecond, zeta * arcsecond)

  // In this frame, x is at the equinox and not on the meridian.
  before = direction(angle.radians(j2000.right_ascension), angle.radians(j2000.declination))
  after = precession.rotate(before)
  Position {
    right_ascension: angle.from_radians(longitude_of(after)).floor_mod(angle.turn),
    declination: angle.from_radians(latitude_of(after)),
  }
}

// Returns the local mean sidereal time (Meeus, Astronomical Algorithms, 12.4). UTC stands in for
// UT1.
pub fn Site.sidereal_time(self, time: Moment) -> Angle {
  days = days_since_j2000(time)
  centuries = days / days_per_century
  greenwich = 280.46061837
    + 360.98564736629 * days
    + 0.000387933 * centuries.powi(2)
    - centuries.powi(3) / 38_710_000.0
  angle.nearest(greenwich * F64(angle.degree) + F64(@longitude))
}

pub fn Position.local(self, sidereal_time: Angle) -> LocalPosition {
  hour_angle = angle.difference(sidereal_time, @right_ascension)
  LocalPosition { hour_angle, declination: @declination }
}

pub fn LocalPosition.among_stars(self, sidereal_time: Angle) -> Position {
  right_ascension = (sidereal_time - @hour_angle).floor_mod(angle.turn)
  Position { right_ascension, declination: @declination }
}

pub fn LocalPosition.direction(self) -> Vec3<F64> {
  direction(-angle.radians(@hour_angle), angle.radians(@declination))
}

fn direction(longitude: F64, latitude: F64) -> Vec3<F64> {
  Vec3.of(space.direction(longitude).scale(latitude.cos()), latitude.sin())
}

// These give a direction's angles in radians, in whichever frame it's in.
pub fn longitude_of<T: Elementary>(v: Vec3<T>) -> T { v.y.atan2(v.x) }

pub fn latitude_of<T: Elementary>(v: Vec3<T>) -> T { v.z.atan2(v.x.hypot(v.y)) }

fn Site.to_horizon(self) -> Quat<F64> {
  Quat.from_rotation_vector(vec3(0.0, angle.radians(@latitude - angle.quarter_turn), 0.0))
}

// Returns the altitude before refraction.
pub fn Site.altitude(self, star: LocalPosition) -> Difference {
  angle.from_radians(latitude_of(@to_horizon().rotate(star.direction())))
}

// A star that only refraction would lift into view counts as below it.
pub fn Site.is_below_horizon(self, star: LocalPosition) -> Bool { @altitude(star) < 0 }

// Returns the direction in which a star is seen, once the air has lifted it toward the zenith.
pub fn Site.refracted(self, star: LocalPosition, air: Air) -> Vec3<F64> {
  require @altitude(star) >= 0

  to_horizon = @to_horizon()
  airless = to_horizon.rotate(star.direction())
  altitude = latitude_of(airless)
  to_horizon.inverse().rotate(direction(longitude_of(airless), altitude + air.refraction(altitude)))
}

// Saemundsson's formula (Meeus, 16.4), from a true altitude, in radians. Its last constant makes it
// zero at the zenith.
fn Air.refraction(self, altitude: F64) -> F64 {
  degrees = altitude.to_degrees()
  arcminutes = 1.02 / (degrees + 10.3 / (degrees + 5.11)).to_radians().tan() + 0.0019279
  density = @pressure / 1010.0 * 283.0 / (273.0 + @temperature)
  (arcminutes * density / 60.0).to_radians()
}
