// Decides what the report warns of: sightings that can't be checked, a side of the pier that was
// lost, and sides that may be swapped. None of those changes the fit.
import ./fit
import ./rounds { Entry, Outcome }
import ./sightings { PierSide }
import ./stars { Grouping, StarId }

// A sighting may be wrong by itself. But if it's of the wrong star, that star's other sightings are
// likely to be too, so they can't vouch for it. Sightings are judged together by position of date,
// and again with all the positions of date that their J2000 star has had.
pub fn unchecked_lines(outcome: Outcome) -> List<Int> {
  // Those are the only ones, and each is there once, in order.
  claim {
    all = outcome.entries.filter(entry => entry.is_kept())
    found = stars.by_either_position(outcome.entries.map(entry => entry.sighting))
    unchecked = all.filter(entry => {
      is_of_unchecked_star(outcome.fit, all, entry, stars.by_position_of_date())
        or is_of_unchecked_star(outcome.fit, all, entry, found)
        or not can_check(outcome.fit, [entry])
    })

    result == unchecked.map(entry => entry.sighting.line)
  }

  kept = outcome.entries.filter(entry => entry.is_kept())
  by_date = stars.by_position_of_date()
  by_either = stars.by_either_position(outcome.entries.map(entry => entry.sighting))
  unchecked_by_date = unchecked_stars(outcome.fit, kept, by_date)
  unchecked_by_either = unchecked_stars(outcome.fit, kept, by_either)
  kept
    .filter(entry => {
      unchecked_by_date.has(by_date.star_of(entry.sighting))
        or unchecked_by_either.has(by_either.star_of(entry.sighting))
        or not can_check(outcome.fit, [entry])
    })
    .map(entry => entry.sighting.line)
}

spec fn is_of_unchecked_star(
  fitted: fit.Fit,
  kept: [Entry],
  entry: Entry,
  grouping: Grouping,
) -> Bool {
  star = kept.filter(other => grouping.star_of(other.sighting) == grouping.star_of(entry.sighting))
  star.size > 1 and not can_check(fitted, star)
}

fn unchecked_stars(fitted: fit.Fit, kept: [Entry], grouping: Grouping) -> Set<StarId> {
  claim every entry in kept {
    result.has(grouping.star_of(entry.sighting))
      == is_of_unchecked_star(fitted, kept, entry, grouping)
  }

  var unchecked = Set<StarId>()
  groups = kept.group_by(entry => grouping.star_of(entry.sighting))
  prove every entry in kept {
    groups.has(grouping.star_of(entry.sighting))
      and identical(
        groups[grouping.star_of(entry.sighting)],
        kept.filter(other => grouping.star_of(other.sighting) == grouping.star_of(entry.sighting)),
      )
  }

  for star_id, entries in groups {
    invariant every seen in unchecked { not _rest.has(seen) }
    invariant every seen, group in groups {
      if not _rest.has(seen) {
        unchecked.has(seen) == (group.size > 1 and not can_check(fitted, group))
      }
    }

    if entries.size > 1 and not can_check(fitted, entries) { unchecked.add(star_id) }
  }

  unchecked
}

fn can_check(fitted: fit.Fit, entries: [Entry]) -> Bool {
  fitted.can_check(rounds.kept_observations(entries))
}

// Whether a side has an outlier and no kept sighting.
pub fn is_lost(entries: [Entry], side: PierSide) -> Bool {
  entries.any(entry => entry.sighting.pier == side and entry.verdict is :outlier(_))
    and not entries.any(entry => entry.sighting.pier == side and entry.is_kept())
}

// A night that's all on the east may be a fork mount's, so its sides say nothing.
pub fn may_be_swapped(entries: [Entry]) -> Bool {
  claim result == not has_usual_sides(entries)

  kept = entries.filter(entry => entry.is_kept())
  unusual = kept.count(entry => entry.sighting.pier != sightings.usual_side(entry.sighting.star))
  kept.any(entry => entry.sighting.pier == :west) and 2 * unusual > kept.size
}

pub spec fn has_usual_sides(entries: [Entry]) -> Bool {
  kept = entries.filter(entry => entry.verdict is :kept)
  unusual =
    kept.count(entry => (entry.sighting.pier == :west) != (entry.sighting.star.hour_angle < 0))
  kept.all(entry => entry.sighting.pier == :east) or 2 * unusual <= kept.size
}
