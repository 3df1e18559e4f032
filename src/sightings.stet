// The stars that the astronomer has centred, and the targets to aim at.
import graph
import ./angle { Angle, Latitude }
import ./sky { Air, LocalPosition, Position, Site }

// The side of the pier that the tube is on, as ASCOM names it. On the west, the mount has swung
// through the pole. A mount that never flips is always on the east.
pub type PierSide = east | west

// The side that `auto` chooses, which is the west while the star is rising.
pub fn usual_side(star: LocalPosition) -> PierSide {
  if star.hour_angle < 0 { :west } else { :east }
}

pub data Sighting {
  line: Int,
  name: Text,
  site: Site,
  air: Air,
  right_ascension: Angle,  // The star's, of date. Unlike its hour angle, it hardly moves all night.
  star: LocalPosition,     // The position of date, before refraction.
  mount: LocalPosition,    // Where the mount thought it pointed.
  pier: PierSide,
  j2000: Position? = none,  // The star's, if that's how it was written.
}

pub fn Sighting.altitude(self) -> Int { @site.altitude(@star) }

pub fn Sighting.is_below_horizon(self) -> Bool { @altitude() < 0 }

// Sightings that have the same id are of one star, whatever their names and times.
pub data StarId { right_ascension: angle.Difference, declination: Latitude, pier: PierSide }

fn StarId.new(right_ascension: Angle, declination: Latitude, pier: PierSide) -> StarId {
  StarId { right_ascension: angle.wrap(right_ascension), declination, pier }
}

fn Sighting.id_of_date(self) -> StarId { StarId(@right_ascension, @star.declination, @pier) }

fn Sighting.j2000_id(self) -> StarId? {
  @j2000.map(star => StarId(star.right_ascension, star.declination, @pier))
}

// For each id of date that a J2000 star has had, the one that stands for them all.
pub type Aliases = Map<StarId, StarId>

pub fn Sighting.star_id(self, aliases: Aliases) -> StarId {
  aliases.get(@id_of_date()) else @id_of_date()
}

// A J2000 star's position of date creeps on, so that it can round to another arcsecond between two
// sightings. This joins the ids that one J2000 position was given.
pub fn find_aliases(all: [Sighting]) -> Aliases {
  // However far apart their times are, a J2000 star's sightings on one side are of one star.
  claim every a in all {
    every b in all {
      if a.j2000 is not none and a.j2000 == b.j2000 and a.pier == b.pier {
        a.star_id(result) == b.star_id(result)
      }
    }
  }

  // Without J2000 positions, no star has a second id.
  claim if every sighting in all { sighting.j2000 is none } { result.is_empty() }

  var stars = graph.UnionFind(), firsts = Map<StarId, Size>(), j2000_firsts = Map<StarId, Size>()
  for at, sighting in all {
    invariant firsts.is_empty() or any done in 0..at { all[done].j2000 is not none }
    invariant every done in 0..at {
      if all[done].j2000_id() is some(id) {
        is_joined(stars, done, j2000_firsts.get(id))
          and is_joined(stars, done, firsts.get(all[done].id_of_date()))
      }
    }

    j2000_id = sighting.j2000_id() else continue
    _ = stars.union(at, j2000_firsts.get_or_insert(j2000_id, at))
    _ = stars.union(at, firsts.get_or_insert(sighting.id_of_date(), at))
  }

  roots = stars.labels(all.size)
  var aliases = Aliases()
  for id, first in firsts {
    invariant every done, at in firsts {
      if not _rest.has(done) { aliases.get(done) == all[roots[at]].id_of_date() }
    }

    aliases[id] = all[roots[first]].id_of_date()
  }

  aliases
}

spec fn is_joined(stars: graph.UnionFind, at: Int, other: Size?) -> Bool {
  other is some(first) and stars.smallest_in_set(at) == stars.smallest_in_set(first)
}

// A star to send the mount to.
pub data Target {
  line: Int,
  name: Text,
  site: Site,
  air: Air,
  sidereal_time: Angle,
  star: Position,      // The position of date, before refraction.
  reading: Position?,  // What the mount read, if the astronomer has centred the star.
  pier: PierSide,
}

pub fn Target.local_star(self) -> LocalPosition { @star.local(@sidereal_time) }

pub fn Target.altitude(self) -> Int { @site.altitude(@local_star()) }

// Returns the sighting that it would be, if the mount read this with the star centred.
pub fn Target.sighting(self, reading: Position) -> Sighting {
  Sighting {
    line: @line,
    name: @name,
    site: @site,
    air: @air,
    right_ascension: @star.right_ascension,
    star: @local_star(),
    mount: reading.local(@sidereal_time),
    pier: @pier,
  }
}
