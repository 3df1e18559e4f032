// Decides which sightings to trust, by throwing out outliers and refitting until none are left.
import ./angle
import ./fit { Fit, min_sightings }
import ./model { Observation, Terms }
import ./sightings { Sighting }

pub type Verdict = kept | below_horizon | outlier(round: Int)

pub type Entry { pub readonly sighting: Sighting, pub readonly verdict: Verdict }
  claim (@verdict is :below_horizon) == (@sighting.altitude() < 0)

fn Entry.new(sighting: Sighting) -> Entry {
  Entry { sighting, verdict: if sighting.is_below_horizon() { :below_horizon } else { :kept } }
}

pub fn Entry.is_kept(self) -> Bool { @verdict is :kept }

// Returns none for a sighting below the horizon, whose refraction is unknown.
pub fn Entry.observation(self) -> Observation? {
  if @verdict is :below_horizon { none } else { Observation(@sighting) }
}

spec fn kept_count(entries: [Entry]) -> Int { entries.count(entry => entry.verdict is :kept) }

pub fn kept_observations(entries: [Entry]) -> List<Observation> {
  claim result.size == kept_count(entries)

  // Each kept sighting is used once, and in order.
  claim {
    kept = entries.filter(entry => entry.verdict is :kept)
    every at in 0..kept.size { identical(result[at], Observation(kept[at].sighting)) }
  }

  entries.filter_map(entry => if entry.is_kept() { entry.observation() } else { none })
}

pub data Outcome { entries: List<Entry>, rounds: Int, fit: Fit }

pub data TooFew { entries: List<Entry> }

pub fn settle(sightings: [Sighting]) -> Outcome {
  claim terminates
  claim if succeeds { 1 <= result.rounds <= sightings.size }
  claim if succeeds { kept_count(result.entries) >= 12 }

  // Every sighting is accounted for, in order.
  claim if succeeds {
    result.entries.size == sightings.size
      and every at in 0..sightings.size { identical(result.entries[at].sighting, sightings[at]) }
  }

  // The model comes from the kept sightings, and from no others.
  claim if succeeds {
    kept = kept_observations(result.entries)
    identical(result.fit, fit.least_squares(kept, fit.robust_terms(kept)))
  }

  // The rounds only stop when no kept sighting is over the limit.
  claim if succeeds {
    kept = kept_observations(result.entries)
    robust = fit.robust_terms(kept)
    residuals = kept.map(observation => observation.residual(robust).total)
    every residual in residuals { residual <= outlier_limit(residuals) }
  }

  var entries = sightings.map(sighting => Entry(sighting)), round = 1
  loop {
    decreases kept_count(entries)
    invariant 1 <= round <= sightings.size + 1 - kept_count(entries)

    observations = kept_observations(entries)
    if observations.size < min_sightings { fail TooFew { entries } }
    terms = fit.robust_terms(observations)
    limit = outlier_limit(observations.map(observation => observation.residual(terms).total))
    if throw_out(edit entries, terms, limit, round) == 0 {
      return Outcome { entries, rounds: round, fit: fit.least_squares(observations, terms) }
    }

    round += 1
  }
}

const medians_to_an_outlier = 7

// In arcseconds. Rounding alone can leave a residual of one or two, even when the median is zero.
const smallest_limit = 5

// Returns the largest residual that isn't far beyond the rest.
fn outlier_limit(residuals: [angle.Difference]) -> Int {
  require not residuals.is_empty()

  // It's seven medians, and at least five arcseconds. Of two in the middle, the larger counts.
  claim any median in residuals {
    result == max(7 * median, 5)
      and 2 * residuals.count(residual => residual < median) <= residuals.size
      and 2 * residuals.count(residual => residual <= median) > residuals.size
  }

  // The majority is never called an outlier.
  claim 2 * residuals.count(residual => residual <= result) > residuals.size

  sorted = residuals.sorted()
  middle = residuals.size / 2
  median = sorted[middle]
  prove residuals.has(median)
  prove sorted[middle..].count(residual => residual < median) == 0
  prove sorted.count(residual => residual < median) <= middle
  prove 2 * residuals.count(residual => residual < median) <= residuals.size
  prove 2 * residuals.count(residual => residual <= median) > residuals.size
  max(medians_to_an_outlier * median, smallest_limit)
}

// Marks each kept entry whose residual is over the limit, and returns how many there were.
fn throw_out(edit entries: List<Entry>, terms: Terms, limit: Int, round: Int) -> Int {
  claim entries.size == (old entries).size
  claim every at in 0..entries.size { identical(entries[at].sighting, (old entries)[at].sighting) }

  // What was rejected or thrown out stays that way.
  claim every at in 0..entries.size {
    if (old entries)[at].verdict is not :kept { entries[at].verdict == (old entries)[at].verdict }
  }

  // A kept sighting is thrown out if it's over the limit, and otherwise stays.
  claim every at in 0..entries.size {
    if (old entries)[at].verdict is :kept {
      is_over = Observation(entries[at].sighting).residual(terms).total > limit
      entries[at].verdict == if is_over { Verdict.outlier(round) } else { Verdict.kept }
    }
  }

  claim if result == 0 { identical(entries, old entries) }
  claim result >= 0 and kept_count(entries) == kept_count(old entries) - result

  var count = 0
  for edit entry in entries {
    if entry.is_kept()
        and entry.observation() is some(seen)
        and seen.residual(terms).total > limit {
      entry.verdict = :outlier(round)
      count += 1
    }
  }

  count
}
