// Angles in whole arcseconds, and the differences between them.

pub const degree = 3600
pub const quarter_turn = 90 * degree
pub const half_turn = 180 * degree
pub const turn = 360 * degree

// A position around a circle, such as a right ascension or a longitude.
pub type Angle = Int where -turn <= it <= turn

// An angle from an equator, such as a declination or a site's latitude.
pub type Latitude = Int where -quarter_turn <= it <= quarter_turn

// The short way from one angle to another. Exactly half a turn counts as positive.
pub type Difference = Int where -half_turn < it <= half_turn

// Adds or removes whole turns, to leave at most half a turn either way.
pub fn wrap(arcseconds: Int) -> Difference {
  claim never panics
  claim (arcseconds - result) % 1_296_000 == 0

  forward = arcseconds.floor_mod(turn)
  if forward > half_turn { forward - turn } else { forward }
}

// Returns `a - b`, wrapped.
pub fn difference(a: Angle, b: Angle) -> Difference {
  claim (a - b - result) % 1_296_000 == 0

  // It never goes the long way around.
  claim every turns: Int { result.abs() <= (a - b + turns * 1_296_000).abs() }

  wrap(a - b)
}

// Rounds to whole arcseconds, and wraps.
pub fn nearest(arcseconds: F64) -> Difference {
  wrap(arcseconds.round().to_int() else panic("an angle that was worked out is finite"))
}

pub fn from_radians(radians: F64) -> Difference { nearest(arcseconds(radians)) }

pub fn radians(arcseconds: Int) -> F64 { (F64(arcseconds) / F64(degree)).to_radians() }

pub fn arcseconds(radians: F64) -> F64 { radians.to_degrees() * F64(degree) }

// The unit of the first part of an angle that's written with colons.
pub table Unit | arcseconds: Int {
  degrees      | degree
  hours        | 15 * degree
}

// Reads decimal degrees, such as "-7.407", or sixtieths of `unit`, such as "-07:24:25.2" or
// "07:24.4", to the nearest arcsecond.
pub fn parse(text: Str, unit: Unit) -> Angle? {
  (try parse_unrounded(text, unit)).round().to_int(-turn, turn)
}

// An angle in millionths of an arcsecond, with whole turns taken out.
pub data Exact { millionths: Int }

// Reads degrees finely enough to tell whether two angles were the same before they were rounded.
pub fn parse_exact(text: Str) -> Exact? {
  millionths = try (try parse_unrounded(text, :degrees) * 1e6).round().to_int()
  Exact { millionths: millionths.floor_mod(turn * 1_000_000) }
}

fn parse_unrounded(text: Str, unit: Unit) -> F64? {
  is_negative = text.starts_with("-")
  parts =
    (if is_negative { text.trim_prefix("-") } else { text.trim_prefix("+") }).split(':').list()
  size = match parts {
    [degrees] => try decimal(degrees) * F64(degree)
    [units, minutes] => (try whole(units) + try sixtieths(decimal(minutes))) * F64(unit.arcseconds)
    [units, minutes, seconds] => {
      fraction = try sixtieths(try whole(minutes) + try sixtieths(decimal(seconds)))
      (try whole(units) + fraction) * F64(unit.arcseconds)
    }
    else => return none
  }

  if is_negative { -size } else { size }
}

fn decimal(text: Str) -> F64? {
  if text.bytes.all(byte => byte.is_digit() or byte == '.') { text.to_float() } else { none }
}

fn whole(text: Str) -> F64? {
  if text.has('.') { none } else { decimal(text) }
}

fn sixtieths(count: F64?) -> F64? {
  if count is some(n) and n < 60.0 { n / 60.0 } else { none }
}

// Writes a right ascension, such as "05:36:49.00", which is always under 24 hours.
pub fn in_hours(right_ascension: Angle) -> Text {
  // An arcsecond is a fifteenth of a second of time. Adding 7 rounds to the nearest.
  hundredths = (right_ascension.floor_mod(turn) * 100 + 7) / 15
  "{with_colons(hundredths / 100)}.{(hundredths % 100).zero_pad(2)}"
}

// Writes a declination, such as "-05:17:08". Zero is positive.
pub fn in_degrees(declination: Latitude) -> Text {
  "{if declination < 0 { "-" } else { "+" }}{with_colons(declination.abs())}"
}

fn with_colons(seconds: Int) -> Text {
  "{(seconds / 3600).zero_pad(2)}:{(seconds / 60 % 60).zero_pad(2)}:{(seconds % 60).zero_pad(2)}"
}

// Writes arcseconds to a tenth, such as "-237.8".
pub fn in_tenths(arcseconds: F64) -> Text {
  // Adding zero turns a negative zero into a plain one.
  (arcseconds.round_to(1) + 0.0).to_fixed(1)
}

// Writes an altitude to a tenth of a degree, such as "-63.9".
pub fn in_decimal_degrees(altitude: Int) -> Text { (F64(altitude) / F64(degree)).to_fixed(1) }
