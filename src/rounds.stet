// Decides which sightings to trust, by throwing out outliers and refitting until none are left.
import ./angle
import ./fit { Fit, min_sightings }
import ./model { Observation, Terms }
import ./sightings { PierSide, Sighting }
import ./sites
import ./sky { LocalPosition, Site }

pub type Verdict = kept | below_horizon | repeat(of_line: Int) | outlier(round: Int)

pub type Entry { pub readonly sighting: Sighting, pub readonly verdict: Verdict }
  claim (@verdict is :below_horizon) == (@sighting.altitude() < 0)

fn Entry.new(sighting: Sighting, earlier_line: Int?) -> Entry {
  if sighting.is_below_horizon() { return Entry { sighting, verdict: :below_horizon } }
  Entry { sighting, verdict: if earlier_line is some(line) { :repeat(line) } else { :kept } }
}

pub fn Entry.is_kept(self) -> Bool { @verdict is :kept }

// Returns none for a sighting below the horizon, whose refraction is unknown.
pub fn Entry.observation(self) -> Observation? {
  if @verdict is :below_horizon { none } else { Observation(@sighting) }
}

spec fn kept_count(entries: [Entry]) -> Int { entries.count(entry => entry.verdict is :kept) }

pub fn kept_observations(entries: [Entry]) -> List<Observation> {
  claim result.size == kept_count(entries)

  // Each kept sighting is used once, and in order.
  claim {
    kept = entries.filter(entry => entry.verdict is :kept)
    every at in 0..kept.size { identical(result[at], Observation(kept[at].sighting)) }
  }

  entries.filter_map(entry => if entry.is_kept() { entry.observation() } else { none })
}

pub data Outcome { entries: List<Entry>, rounds: Int, fit: Fit }

pub data TooFew { entries: List<Entry> }

// Returns the entries as they stood when a round began, going by the rounds that the outliers name.
spec fn before_round(entries: [Entry], round: Int) -> [Entry] {
  entries.map(entry => {
    if entry.verdict is :outlier(later) and later >= round {
      Entry { ..entry, verdict: :kept }
    } else {
      entry
    }
  })
}

// Whether a round's outliers are just those sightings that were over its limit, of the ones that
// were kept before it.
spec fn is_fair_round(before: [Entry], after: [Entry], round: Int) -> Bool {
  opaque

  before.size == after.size
    and before.size <= 1 << 48
    and kept_observations(before) returns _
    and kept_count(before) >= 12
    and cutoff_for(kept_observations(before)) returns cutoff
    and every at in 0..before.size { follows_cutoff(before[at], after[at], cutoff, round) }
}

// Whether a kept sighting was thrown out if it was over the limit, and otherwise stayed.
spec fn follows_cutoff(before: Entry, after: Entry, cutoff: Cutoff, round: Int) -> Bool {
  if before.verdict is not :kept { return true }
  cutoff.is_exceeded_by(before) returns _
    and if cutoff.is_exceeded_by(before) {
      after.verdict == :outlier(round)
    } else {
      after.verdict is :kept
    }
}

spec fn was_judged(entries: [Entry], round: Int) -> Bool {
  is_fair_round(before_round(entries, round), before_round(entries, round + 1), round)
}

spec fn holds_each(entries: [Entry], sightings: [Sighting]) -> Bool {
  entries.size == sightings.size
    and every at in 0..sightings.size { identical(entries[at].sighting, sightings[at]) }
}

// Whether two rows record the same star and reading, at the same place and sidereal time.
spec fn is_same_sighting(a: Sighting, b: Sighting) -> Bool {
  a.site.latitude == b.site.latitude
    and (a.site.longitude - b.site.longitude) % 1_296_000 == 0
    and a.star == b.star
    and a.mount == b.mount
    and a.pier == b.pier
}

spec fn keeps_none_twice(entries: [Entry]) -> Bool {
  every later in 0..entries.size {
    if entries[later].verdict is :kept {
      every at in 0..later {
        not is_same_sighting(entries[at].sighting, entries[later].sighting)
      }
    }
  }
}

spec fn marks_only_repeats(entries: [Entry]) -> Bool {
  every later in 0..entries.size {
    if entries[later].verdict is :repeat(line) {
      any at in 0..later {
        entries[at].sighting.line == line
          and is_same_sighting(entries[at].sighting, entries[later].sighting)
      }
    }
  }
}

// Sets aside what no fit may use. A copy of a row would pass for a second opinion.
fn screen(sightings: [Sighting]) -> List<Entry> {
  claim holds_each(result, sightings)
  claim keeps_none_twice(result) and marks_only_repeats(result)
  claim every entry in result { entry.verdict is not :outlier(_) }

  var entries = List<Entry>()
  var firsts = Map<Identity, Int>()
  for at, sighting in sightings {
    invariant every seen, first in firsts { 0 <= first < at and seen == identity(sightings[first]) }

    key = identity(sighting)
    entries.push(Entry(sighting, firsts.get(key).map(first => sightings[first].line)))
    if not firsts.has(key) { firsts[key] = at }
  }

  entries
}

type Identity = (Site, LocalPosition, LocalPosition, PierSide)

fn identity(sighting: Sighting) -> Identity {
  (sites.id(sighting.site), sighting.star, sighting.mount, sighting.pier)
}

pub fn settle(sightings: [Sighting]) -> Outcome {
  claim terminates
  claim if succeeds { 1 <= result.rounds <= sightings.size }
  claim if succeeds { kept_count(result.entries) >= 12 }

  // Those are different sightings, however many times each is in the file.
  claim if succeeds {
    keeps_none_twice(result.entries) and marks_only_repeats(result.entries)
  }

  // Every sighting is accounted for, in order.
  claim if succeeds { holds_each(result.entries, sightings) }

  // The model comes from the kept sightings, and from no others.
  claim if succeeds {
    kept = kept_observations(result.entries)
    identical(result.fit, fit.least_squares(kept, fit.robust_terms(kept)))
  }

  // The rounds only stop when no kept sighting is over the limit.
  claim if succeeds {
    kept = kept_observations(result.entries)
    robust = fit.robust_terms(kept)
    residuals = kept.map(observation => observation.residual(robust).total)
    every residual in residuals { residual <= outlier_limit(residuals) }
  }

  // Every round threw out the sightings that were over its limit, and no others.
  claim if succeeds {
    every round in 1..=result.rounds { was_judged(result.entries, round) }
  }

  // Each outlier names one of those rounds.
  claim if succeeds {
    every entry in result.entries {
      if entry.verdict is :outlier(round) { 1 <= round < result.rounds }
    }
  }

  // A refusal for too few counts every sighting, and its outliers were over their limits too.
  claim if fails TooFew(refusal) {
    kept_count(refusal.entries) < 12
      and holds_each(refusal.entries, sightings)
      and marks_only_repeats(refusal.entries)
  }

  claim if fails TooFew(refusal) {
    every entry in refusal.entries {
      if entry.verdict is :outlier(round) { was_judged(refusal.entries, round) }
    }
  }

  var entries = screen(sightings), round = 1
  loop {
    decreases kept_count(entries)
    invariant 1 <= round <= sightings.size + 1 - kept_count(entries)
    invariant every entry in entries {
      if entry.verdict is :outlier(r) { 1 <= r < round }
    }

    invariant every r in 1..round { was_judged(entries, r) }

    observations = kept_observations(entries)
    if observations.size < min_sightings { fail TooFew { entries } }
    cutoff = cutoff_for(observations)
    spec before = entries
    count = throw_out(edit entries, cutoff, round)
    prove every r in 1..=round { identical(before_round(entries, r), before_round(before, r)) }
    prove identical(before_round(entries, round), before)
    prove identical(before_round(entries, round + 1), entries)
    prove is_fair_round(before, entries, round)
    if count == 0 {
      prove every entry in entries {
        if entry.verdict is :kept { not cutoff.is_exceeded_by(entry) }
      }

      prove every observation in observations {
        observation.residual(cutoff.terms).total <= cutoff.limit
      }

      return Outcome { entries, rounds: round, fit: fit.least_squares(observations, cutoff.terms) }
    }

    round += 1
  }
}

// A sighting is an outlier if these terms leave it a residual of more than `limit` arcseconds.
data Cutoff { terms: Terms, limit: Int }

fn cutoff_for(observations: [Observation]) -> Cutoff {
  proved require observations.size >= min_sightings
  claim if succeeds {
    identical(result.terms, fit.robust_terms(observations))
      and result.limit
        == outlier_limit(observations.map(observation => observation.residual(result.terms).total))
  }

  terms = fit.robust_terms(observations)
  limit = outlier_limit(observations.map(observation => observation.residual(terms).total))
  Cutoff { terms, limit }
}

fn Cutoff.is_exceeded_by(self, entry: Entry) -> Bool {
  claim if entry.verdict is :kept {
    result == (Observation(entry.sighting).residual(@terms).total > @limit)
  }

  entry.observation() is some(seen) and seen.residual(@terms).total > @limit
}

const medians_to_an_outlier = 7

// In arcseconds. Rounding alone can leave a residual of one or two, even when the median is zero.
const smallest_limit = 5

// Returns the largest residual that isn't far beyond the rest.
fn outlier_limit(residuals: [angle.Difference]) -> Int {
  require not residuals.is_empty()

  // It's seven medians, and at least five arcseconds. Of two in the middle, the larger counts.
  claim any median in residuals {
    result == max(7 * median, 5)
      and 2 * residuals.count(residual => residual < median) <= residuals.size
      and 2 * residuals.count(residual => residual <= median) > residuals.size
  }

  // The majority is never called an outlier.
  claim 2 * residuals.count(residual => residual <= result) > residuals.size

  sorted = residuals.sorted()
  middle = residuals.size / 2
  median = sorted[middle]
  prove residuals.has(median)
  prove 2 * residuals.count(residual => residual <= median) > residuals.size
  max(medians_to_an_outlier * median, smallest_limit)
}

// Marks each kept entry whose residual is over the limit, and returns how many there were.
fn throw_out(edit entries: List<Entry>, cutoff: Cutoff, round: Int) -> Int {
  claim entries.size == (old entries).size
  claim every at in 0..entries.size { identical(entries[at].sighting, (old entries)[at].sighting) }

  // What was rejected or thrown out stays that way.
  claim every at in 0..entries.size {
    if (old entries)[at].verdict is not :kept { entries[at].verdict == (old entries)[at].verdict }
  }

  claim every at in 0..entries.size {
    follows_cutoff((old entries)[at], entries[at], cutoff, round)
  }

  claim if result == 0 { identical(entries, old entries) }
  claim result >= 0 and kept_count(entries) == kept_count(old entries) - result

  var count = 0
  for done, edit entry in entries {
    // These two keep the proof quick.
    invariant every at in 0..done {
      follows_cutoff((old entries)[at], entries[at], cutoff, round)
    }

    invariant every at in done..entries.size { identical(entries[at], (old entries)[at]) }

    if entry.is_kept() and cutoff.is_exceeded_by(entry) {
      entry.verdict = :outlier(round)
      count += 1
    }
  }

  count
}
