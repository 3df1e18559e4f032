// Judges whether a fit is poor, which gets it refused unless the astronomer allows it.
import ./model { Observation, Term, Terms }
import ./rounds { Outcome }

// In arcseconds. A fit with a figure that's over its limit is poor.
pub const rms_limit = 120.0
pub const uncertainty_limit = 600.0

// A fit's figures, in arcseconds. Each RMS is of the kept sightings' misses.
pub data Quality { rms_without_model: F64, rms_with_model: F64, uncertainties: Terms }

pub fn Quality.new(outcome: Outcome) -> Quality {
  // It's the RMS of the kept sightings, and each of the six terms counts.
  claim {
    rms = rms_miss(rounds.kept_observations(outcome.entries), outcome.fit.terms)
    result.is_poor()
      == (is_over(rms, 120.0) or any at in 0..6 { is_over(outcome.fit.uncertainties[at], 600.0) })
  }

  kept = rounds.kept_observations(outcome.entries)
  Quality {
    rms_without_model: rms_miss(kept, model.perfect_mount),
    rms_with_model: rms_miss(kept, outcome.fit.terms),
    uncertainties: outcome.fit.uncertainties,
  }
}

pub fn Quality.is_poor(self) -> Bool { @has_large_rms() or not @unsure_terms().is_empty() }

pub fn Quality.has_large_rms(self) -> Bool { is_over(@rms_with_model, rms_limit) }

pub fn Quality.unsure_terms(self) -> List<Term> {
  Term.all.filter(term => is_over(@uncertainties[Int(term)], uncertainty_limit))
}

// Goes by what the report would print, so that a figure of 120.0 is never said to be over 120.0.
fn is_over(figure: F64, limit: F64) -> Bool {
  not (figure.to_fixed(1).to_float() is some(printed) and printed <= limit)
}

fn rms_miss(observations: [Observation], terms: Terms) -> F64 {
  squares = observations.sum(observation => observation.separation(terms).powi(2))
  (squares / F64(observations.size)).sqrt()
}
