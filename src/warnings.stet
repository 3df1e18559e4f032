// Decides what the report warns of: sightings that can't be checked, a side of the pier that was
// lost, and sides that may be swapped. None of those changes the fit.
import ./fit
import ./rounds { Entry, Outcome }
import ./sightings { Aliases, PierSide }

// A sighting may be wrong by itself. But if it's of the wrong star, that star's other sightings are
// likely to be too, so they can't vouch for it. Sightings are judged together by position of date,
// and again with all the positions of date that their J2000 star has had.
pub fn unchecked_lines(outcome: Outcome) -> List<Int> {
  // Those are the only ones, and each is there once, in order.
  claim {
    all = outcome.entries.filter(entry => entry.is_kept())
    found = sightings.find_aliases(outcome.entries.map(entry => entry.sighting))
    unchecked = all.filter(entry => {
      is_of_unchecked_star(outcome.fit, all, entry, Map())
        or is_of_unchecked_star(outcome.fit, all, entry, found)
        or not can_check(outcome.fit, [entry])
    })

    result == unchecked.map(entry => entry.sighting.line)
  }

  kept = outcome.entries.filter(entry => entry.is_kept())
  aliases = sightings.find_aliases(outcome.entries.map(entry => entry.sighting))
  positions = unchecked_stars(outcome.fit, kept, Map())
  stars = unchecked_stars(outcome.fit, kept, aliases)
  kept
    .filter(entry => {
      positions.has(entry.sighting.star_id(Map()))
        or stars.has(entry.sighting.star_id(aliases))
        or not can_check(outcome.fit, [entry])
    })
    .map(entry => entry.sighting.line)
}

spec fn is_of_unchecked_star(
  fitted: fit.Fit,
  kept: [Entry],
  entry: Entry,
  aliases: Aliases,
) -> Bool {
  star = kept.filter(other => other.sighting.star_id(aliases) == entry.sighting.star_id(aliases))
  star.size > 1 and not can_check(fitted, star)
}

fn unchecked_stars(fitted: fit.Fit, kept: [Entry], aliases: Aliases) -> Set<sightings.StarId> {
  claim every entry in kept {
    result.has(entry.sighting.star_id(aliases))
      == is_of_unchecked_star(fitted, kept, entry, aliases)
  }

  var stars = Set<sightings.StarId>()
  groups = kept.group_by(entry => entry.sighting.star_id(aliases))
  prove every entry in kept {
    groups.has(entry.sighting.star_id(aliases))
      and identical(
        groups[entry.sighting.star_id(aliases)],
        kept.filter(other => other.sighting.star_id(aliases) == entry.sighting.star_id(aliases)),
      )
  }

  for star_id, entries in groups {
    invariant every seen in stars { not _rest.has(seen) }
    invariant every seen, group in groups {
      if not _rest.has(seen) {
        stars.has(seen) == (group.size > 1 and not can_check(fitted, group))
      }
    }

    if entries.size > 1 and not can_check(fitted, entries) { stars.add(star_id) }
  }

  stars
}

fn can_check(fitted: fit.Fit, entries: [Entry]) -> Bool {
  fitted.can_check(rounds.kept_observations(entries))
}

// Whether a side has an outlier and no kept sighting.
pub fn is_lost(entries: [Entry], side: PierSide) -> Bool {
  entries.any(entry => entry.sighting.pier == side and entry.verdict is :outlier(_))
    and not entries.any(entry => entry.sighting.pier == side and entry.is_kept())
}

// A night that's all on the east may be a fork mount's, so its sides say nothing.
pub fn may_be_swapped(entries: [Entry]) -> Bool {
  claim result == not has_usual_sides(entries)

  kept = entries.filter(entry => entry.is_kept())
  unusual = kept.count(entry => entry.sighting.pier != sightings.usual_side(entry.sighting.star))
  kept.any(entry => entry.sighting.pier == :west) and 2 * unusual > kept.size
}

pub spec fn has_usual_sides(entries: [Entry]) -> Bool {
  kept = entries.filter(entry => entry.verdict is :kept)
  unusual =
    kept.count(entry => (entry.sighting.pier == :west) != (entry.sighting.star.hour_angle < 0))
  kept.all(entry => entry.sighting.pier == :east) or 2 * unusual <= kept.size
}
