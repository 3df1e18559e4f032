// Makes up the sightings of a mount whose terms are known.
import random
import time
import ./angle
import ./model { Observation, Terms }
import ./sightings { PierSide, Sighting }
import ./sky { Air, LocalPosition, Site }

pub const terms: Terms = [310.0, -240.0, 95.0, -60.0, 180.0, -420.0]

// Up to two and a half degrees, which is far more than a first-order model could fit.
pub type TermSize = Int where -9000 <= it <= 9000

pub fn terms_of(arcseconds: [Int]) -> Terms {
  require arcseconds.size == model.term_count

  var made = model.perfect_mount
  for at, size in arcseconds { made[at] = F64(size) }
  made
}

// Any value that a model file is saved with, in tenths of an arcsecond.
pub type Tenths = Int where -6_480_000 <= it <= 6_480_000

pub fn terms_of_tenths(tenths: [Tenths; 6]) -> Terms {
  var made = terms_of(tenths)
  for edit term in made { term /= 10.0 }
  made
}

pub const northern_latitude = 51 * angle.degree + 30 * 60
pub const southern_latitude = -34 * angle.degree

pub fn latitude(is_southern: Bool) -> angle.Latitude {
  if is_southern { southern_latitude } else { northern_latitude }
}

pub data Night {
  seed: u64 = 1,
  count: Int = 30,
  latitude: angle.Latitude = 50 * angle.degree,
  longitude: angle.Angle = 0,
  air: Air = Air {},
  terms: Terms = terms,
  noise: F64 = 0.0,  // The standard deviation on each axis, in arcseconds.
  flips: Bool = true,
  declinations: (Int, Int) = (-75 * angle.degree, 75 * angle.degree),  // The least and the most.
  reach: Int = angle.half_turn,  // How far from the meridian the stars may be.
  near_pole: Int = 0,  // How many of the stars are about as near the visible pole as it can point.
}

// Returns those near the pole, and then sightings from the rest of the sky. None is near the
// horizon.
pub fn Night.sightings(self) -> List<Sighting> {
  site = Site { latitude: @latitude, longitude: @longitude }
  blind_spot = angle.nearest(@terms[2].abs() + @terms[3].abs()).abs()
  var rng = random.new(@seed), made = List<Sighting>()
  while made.size < @count {
    star = LocalPosition {
      hour_angle: angle.wrap(rng.below(angle.turn)),
      declination: if made.size < @near_pole {
        @latitude.sign() * (angle.quarter_turn - rng.below(angle.degree + blind_spot))
      } else {
        rng.between(@declinations.0, @declinations.1)
      },
    }

    if star.hour_angle.abs() > @reach or site.altitude(star) < 10 * angle.degree { continue }
    side: PierSide = if @flips and star.hour_angle < 0 { :west } else { :east }
    (mount, pier) = @centre(star, side, edit rng) else continue
    right_ascension = -star.hour_angle  // As if the sidereal time were zero.
    made.push(Sighting {
      line: made.size + 2,
      name: "",
      site,
      air: @air,
      right_ascension,
      star,
      mount,
      pier,
    })
  }

  made
}

// Returns up to `count` sightings of the star in `first`, `gap` seconds apart and on its side of
// the pier. They stop if it sets. They're still of one star in a `csv` that starts with them.
pub fn Night.follow(self, first: Sighting, count: Int, gap: Int = usual_gap) -> List<Sighting> {
  var rng = random.new(@seed), made = List<Sighting>()
  for at in 0..count {
    turn = greenwich_sidereal_time(start + gap * at) - greenwich_sidereal_time(start)
    star = LocalPosition { ..first.star, hour_angle: angle.wrap(first.star.hour_angle + turn) }
    if first.site.altitude(star) < 0 { break }
    (mount, pier) = @centre(star, first.pier, edit rng) else break
    made.push(Sighting { ..first, line: first.line + at, star, mount, pier })
  }

  made
}

// Returns what the mount reads with a star centred, as well as the night's noise allows.
fn Night.centre(
  self,
  star: LocalPosition,
  side: PierSide,
  edit rng: random.Rng,
) -> (LocalPosition, PierSide)? {
  seen = Site { latitude: @latitude, longitude: @longitude }.refracted(star, @air)
  declination = sky.latitude_of(seen) + rng.normal() * @noise * angle.radians(1)
  hour_angle =
    -sky.longitude_of(seen) + rng.normal() * @noise * angle.radians(1) / declination.cos()
  reading(hour_angle, declination, side, @terms)
}

// Returns what the mount reads when it points at a place. This undoes each term in turn by
// spherical trigonometry, and shares nothing with the model's rotations. Returns none for a place
// so near the mount's own pole that CH and NP keep the tube from reaching it.
fn reading(
  hour_angle: F64,
  declination: F64,
  pier: PierSide,
  known: Terms,
) -> (LocalPosition, PierSide)? {
  [ih, id, ch, np, ma, me] =
    [0, 1, 2, 3, 4, 5].map(at => known[at] * angle.radians(1)) else panic("there are six")
  (south, west) = (declination.cos() * hour_angle.cos(), declination.cos() * hour_angle.sin())
  (mount_west, tilted) = turned(west, declination.sin(), -ma)
  (mount_south, up) = turned(south, tilted, -me)

  east_side = ((up + ch.sin() * np.sin()) / (ch.cos() * np.cos())).asin()
  if east_side.is_nan() { return none }
  axis = if pier == :east { east_side } else { angle.radians(angle.half_turn) - east_side }
  skew = (ch.sin() * np.cos() + ch.cos() * axis.sin() * np.sin()).atan2(ch.cos() * axis.cos())
  (h, d) =
    (angle.from_radians(mount_west.atan2(mount_south) - skew - ih), angle.from_radians(axis - id))

  // The mount goes by its own axes, so an index error can take its reading over the pole.
  if d.abs() <= angle.quarter_turn {
    return (LocalPosition { hour_angle: h, declination: d }, :east)
  }

  over = LocalPosition {
    hour_angle: angle.wrap(h - angle.half_turn),
    declination: angle.wrap(angle.half_turn - d),
  }

  (over, :west)
}

pub fn turned(x: F64, y: F64, by: F64) -> (F64, F64) {
  (x * by.cos() - y * by.sin(), x * by.sin() + y * by.cos())
}

// Joins two lists, and numbers their lines afresh.
pub fn in_one_file(first: [Sighting], second: [Sighting]) -> List<Sighting> {
  var made = first + second
  for at, edit sighting in made { sighting.line = at + 2 }
  made
}

// Moves the reading, as centring the wrong star would.
pub fn mistake(edit sighting: Sighting, west: Int, north: Int) {
  sighting.mount.hour_angle = angle.wrap(sighting.mount.hour_angle + west)
  sighting.mount.declination += north
}

// A night that keeps to low declinations, on a mount that doesn't flip.
pub fn low_night(seed: u64, count: Int = 16) -> Night {
  declinations = (-20 * angle.degree, 35 * angle.degree)
  Night { seed, count, noise: 10.0, flips: false, declinations }
}

// The same night, with its stars at declinations from `degrees` to 80.
pub fn Night.in_the_north(self, degrees: Int = 60) -> Night {
  Night { ..self, declinations: (degrees * angle.degree, 80 * angle.degree) }
}

// Returns one sighting in the north, whose hour angle is off by `error`, and then a low night.
pub fn lone_northern_star(
  seed: u64,
  error: Int,
  others: Int = 16,
  degrees_north: Int = 60,
) -> List<Sighting> {
  south = low_night(seed, others)
  var made = in_one_file(south.in_the_north(degrees_north).sightings()[..1], south.sightings())
  mistake(edit made[0], error, 0)
  made
}

pub fn observations(made: [Sighting]) -> List<Observation> {
  made.map(sighting => {
    if sighting.is_below_horizon() { panic("a made-up star is up") }
    Observation(sighting)
  })
}

// When a night's first sighting is taken, in Unix time, and the seconds from one to the next.
const start = 1_799_269_200
const usual_gap = 240

// Writes sightings as the astronomer would, taken `gap` seconds apart.
pub fn csv(made: [Sighting], gap: Int = usual_gap) -> Text {
  var text =
    "time,latitude,longitude,pressure,temperature,star_ra,star_dec,mount_ra,mount_dec,pier\n"
  for at, sighting in made {
    seconds = start + gap * at
    (site, air) = (sighting.site, sighting.air)
    sidereal_time = greenwich_sidereal_time(seconds) + site.longitude
    text.add("{time.format(Moment.from_seconds(seconds))},{in_sixtieths(site.latitude)},")
    text.add("{in_sixtieths(site.longitude)},{air.pressure},{air.temperature},")
    for place in [sighting.star, sighting.mount] {
      right_ascension = (sidereal_time - place.hour_angle).floor_mod(angle.turn)
      text.add("{F64(right_ascension) / 3600.0},{in_sixtieths(place.declination)},")
    }

    text.add("{sighting.pier.name}\n")
  }

  text
}

// In arcseconds, by the US Naval Observatory's short formula, which isn't the program's.
fn greenwich_sidereal_time(unix_seconds: Int) -> Int {
  days = F64(unix_seconds) / 86_400.0 - 10_957.5
  angle.nearest((18.697374558 + 24.06570982441908 * days) * 54_000.0)
}

fn in_sixtieths(arcseconds: Int) -> Text {
  size = arcseconds.abs()
  "{if arcseconds < 0 { "-" } else { "+" }}{size / 3600}:{size / 60 % 60}:{size % 60}"
}
