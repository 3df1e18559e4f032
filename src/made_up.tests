// Makes up the sightings of a mount whose terms are known.
import random
import ./angle
import ./model { Observation, Terms }
import ./sightings { PierSide, Sighting }
import ./sky { Air, LocalPosition, Site }

pub const terms: Terms = [310.0, -240.0, 95.0, -60.0, 180.0, -420.0]

pub data Night {
  seed: u64 = 1,
  count: Int = 30,
  latitude: angle.Latitude = 50 * angle.degree,
  terms: Terms = terms,
  noise: F64 = 0.0,  // The standard deviation on each axis, in arcseconds.
  flips: Bool = true,
}

// Returns sightings from all over the sky, away from the horizon and the pole.
pub fn Night.sightings(self) -> List<Sighting> {
  site = Site { latitude: @latitude, longitude: 0 }
  var rng = random.new(@seed), made = List<Sighting>()
  while made.size < @count {
    star = LocalPosition {
      hour_angle: angle.wrap(rng.below(angle.turn)),
      declination: rng.between(-75 * angle.degree, 75 * angle.degree),
    }

    if site.altitude(star) < 10 * angle.degree { continue }
    pier: PierSide = if @flips and star.hour_angle < 0 { :west } else { :east }
    seen = site.refracted(star, Air {})
    declination = sky.latitude_of(seen) + rng.normal() * @noise * angle.radians(1)
    hour_angle =
      -sky.longitude_of(seen) + rng.normal() * @noise * angle.radians(1) / declination.cos()
    mount = reading(hour_angle, declination, pier, @terms)
    made.push(Sighting { line: made.size + 2, name: "", site, air: Air {}, star, mount, pier })
  }

  made
}

// Returns what the mount reads when it points at a place. This undoes each term in turn by
// spherical trigonometry, and shares nothing with the model's rotations.
fn reading(hour_angle: F64, declination: F64, pier: PierSide, known: Terms) -> LocalPosition {
  [ih, id, ch, np, ma, me] =
    [0, 1, 2, 3, 4, 5].map(at => known[at] * angle.radians(1)) else panic("there are six")
  (south, west) = (declination.cos() * hour_angle.cos(), declination.cos() * hour_angle.sin())
  (mount_west, tilted) = turned(west, declination.sin(), -ma)
  (mount_south, up) = turned(south, tilted, -me)

  east_side = ((up + ch.sin() * np.sin()) / (ch.cos() * np.cos())).asin()
  axis = if pier == :east { east_side } else { angle.radians(angle.half_turn) - east_side }
  skew = (ch.sin() * np.cos() + ch.cos() * axis.sin() * np.sin()).atan2(ch.cos() * axis.cos())
  (h, d) =
    (angle.from_radians(mount_west.atan2(mount_south) - skew - ih), angle.from_radians(axis - id))
  match pier {
    :east => LocalPosition { hour_angle: h, declination: d }
    :west => LocalPosition {
      hour_angle: angle.wrap(h - angle.half_turn),
      declination: angle.wrap(angle.half_turn - d),
    }
  }
}

fn turned(x: F64, y: F64, by: F64) -> (F64, F64) {
  (x * by.cos() - y * by.sin(), x * by.sin() + y * by.cos())
}

pub fn observations(made: [Sighting]) -> List<Observation> {
  made.map(sighting => {
    if sighting.is_below_horizon() { panic("a made-up star is up") }
    Observation(sighting)
  })
}
