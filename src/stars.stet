// Decides which sightings are of one star, whatever their names and times. A star that's sighted
// from both sides of the pier counts as two.
import graph
import ./angle { Angle, Latitude }
import ./sightings { PierSide, Sighting }

pub data StarId { right_ascension: angle.Difference, declination: Latitude, pier: PierSide }

fn StarId.new(right_ascension: Angle, declination: Latitude, pier: PierSide) -> StarId {
  StarId { right_ascension: angle.wrap(right_ascension), declination, pier }
}

fn id_of_date(sighting: Sighting) -> StarId {
  StarId(sighting.right_ascension, sighting.star.declination, sighting.pier)
}

fn j2000_id(sighting: Sighting) -> StarId? {
  sighting.j2000.map(star => StarId(star.right_ascension, star.declination, sighting.pier))
}

// A way of sorting sightings into stars.
pub type Grouping {
  // For each id of date that a J2000 star has had, the one that stands for them all.
  aliases: Map<StarId, StarId>,
}

pub fn Grouping.star_of(self, sighting: Sighting) -> StarId {
  @aliases.get(id_of_date(sighting)) else id_of_date(sighting)
}

pub fn by_position_of_date() -> Grouping { Grouping { aliases: Map() } }

// A J2000 star's position of date creeps on, so that it can round to another arcsecond between two
// sightings. So this grouping also joins the positions of date that one J2000 position was given.
pub fn by_either_position(all: [Sighting]) -> Grouping {
  // However far apart their times are, a J2000 star's sightings on one side are of one star.
  claim every a in all {
    every b in all {
      if a.j2000 is not none and a.j2000 == b.j2000 and a.pier == b.pier {
        result.star_of(a) == result.star_of(b)
      }
    }
  }

  // Without J2000 positions, no star has a second id.
  claim if every sighting in all { sighting.j2000 is none } { result.aliases.is_empty() }

  var stars = graph.UnionFind(), firsts = Map<StarId, Size>(), j2000_firsts = Map<StarId, Size>()
  for at, sighting in all {
    invariant firsts.is_empty() or any done in 0..at { all[done].j2000 is not none }
    invariant every done in 0..at {
      if j2000_id(all[done]) is some(id) {
        is_joined(stars, done, j2000_firsts.get(id))
          and is_joined(stars, done, firsts.get(id_of_date(all[done])))
      }
    }

    j2000 = j2000_id(sighting) else continue
    _ = stars.union(at, j2000_firsts.get_or_insert(j2000, at))
    _ = stars.union(at, firsts.get_or_insert(id_of_date(sighting), at))
  }

  roots = stars.labels(all.size)
  var aliases = Map<StarId, StarId>()
  for id, first in firsts {
    invariant every done, at in firsts {
      if not _rest.has(done) { aliases.get(done) == id_of_date(all[roots[at]]) }
    }

    aliases[id] = id_of_date(all[roots[first]])
  }

  Grouping { aliases }
}

spec fn is_joined(stars: graph.UnionFind, at: Int, other: Size?) -> Bool {
  other is some(first) and stars.smallest_in_set(at) == stars.smallest_in_set(first)
}
