// The stars that the astronomer has centred, and the targets to aim at.
import ./angle { Angle }
import ./sky { Air, LocalPosition, Position, Site }

// The side of the pier that the tube is on, as ASCOM names it. On the west, the mount has swung
// through the pole. A mount that never flips is always on the east.
pub type PierSide = east | west

// The side that `auto` chooses, which is the west while the star is rising.
pub fn usual_side(star: LocalPosition) -> PierSide {
  if star.hour_angle < 0 { :west } else { :east }
}

pub data Sighting {
  line: Int,
  name: Text,
  site: Site,
  air: Air,
  right_ascension: Angle,  // The star's, of date. Unlike its hour angle, it hardly moves all night.
  star: LocalPosition,     // The position of date, before refraction.
  mount: LocalPosition,    // Where the mount thought it pointed.
  pier: PierSide,
  j2000: Position? = none,  // The star's, if that's how it was written.
}

pub fn Sighting.altitude(self) -> Int { @site.altitude(@star) }

pub fn Sighting.is_below_horizon(self) -> Bool { @site.is_below_horizon(@star) }

// A star to send the mount to.
pub data Target {
  line: Int,
  name: Text,
  site: Site,
  air: Air,
  sidereal_time: Angle,
  star: Position,      // The position of date, before refraction.
  reading: Position?,  // What the mount read, if the astronomer has centred the star.
  pier: PierSide,
}

pub fn Target.local_star(self) -> LocalPosition { @star.local(@sidereal_time) }

pub fn Target.altitude(self) -> Int { @site.altitude(@local_star()) }

pub fn Target.is_below_horizon(self) -> Bool { @site.is_below_horizon(@local_star()) }

// Returns the sighting that it would be, if the mount read this with the star centred.
pub fn Target.sighting(self, reading: Position) -> Sighting {
  Sighting {
    line: @line,
    name: @name,
    site: @site,
    air: @air,
    right_ascension: @star.right_ascension,
    star: @local_star(),
    mount: reading.local(@sidereal_time),
    pier: @pier,
  }
}
