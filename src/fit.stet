// Fits the model's terms to observations, by Gauss-Newton steps.
import extra/dual { Dual }
import ./angle
import ./model { Observation, Terms, term_count }
import ./normal_equations { NormalEquations, Solution }

pub const min_sightings = 2 * term_count

pub type Refusal = undetermined | no_convergence

Refusal is Shown {
  fn text(self) -> Text {
    match self {
      :undetermined => "the sightings can't tell the terms apart: spread them over more of the sky"
      :no_convergence => "the terms don't settle: check the sightings' units and pier sides"
    }
  }
}

// Of the terms, if the noise were one arcsecond.
pub type Covariances = [Terms; term_count]

// Each uncertainty is one standard deviation.
pub data Fit { terms: Terms, uncertainties: Terms, covariances: Covariances }

// Beyond this, a wrong star can bend the terms until its residual looks like the others'.
const max_leverage = 0.75

// Whether the rest of the fitted observations would show up an error that all of these share.
pub fn Fit.can_check(self, observations: [Observation]) -> Bool {
  leverage(observations, @terms, @covariances) <= max_leverage
}

// If these fitted observations all have the same error, returns the share of it that goes into the
// terms, and so doesn't show in their mean residual. It's from 0 to 1, for the worst direction.
fn leverage(observations: [Observation], terms: Terms, covariances: Covariances) -> F64 {
  require not observations.is_empty()

  variables = Dual.variables(terms)
  var sum = observations[0].miss(variables)
  for observation in observations[1..] { sum += observation.miss(variables) }
  east = covariance(sum.y.d, sum.y.d, covariances)
  north = covariance(sum.z.d, sum.z.d, covariances)
  both = covariance(sum.y.d, sum.z.d, covariances)

  // The larger eigenvalue of that covariance matrix is how far the sum moves.
  ((east + north) / 2.0 + ((east - north) / 2.0).hypot(both)) / F64(observations.size)
}

// Of two quantities that have these slopes with respect to the terms.
fn covariance(a: Terms, b: Terms, covariances: Covariances) -> F64 {
  var sum = 0.0
  for row in 0..term_count {
    for column in 0..term_count { sum += a[row] * covariances[row][column] * b[column] }
  }

  sum
}

// A fit has converged once no term moves by this many arcseconds in a step.
const tolerance = 0.001
const max_steps = 100

// Finds the terms that make the sum of the squared misses least, searching from `start`.
pub fn least_squares(observations: [Observation], start: Terms) -> Fit {
  proved require observations.size >= min_sightings

  var terms = start
  for _ in 0..max_steps {
    step = step_from(terms, observations, _ => 1.0)
    terms = moved(terms, step)
    if is_negligible(step) {
      // Each observation measures two angles, and each term uses one of those up.
      degrees_of_freedom = 2 * observations.size - term_count
      variance = sum_of_squares(observations, terms) / F64(degrees_of_freedom)
      var uncertainties = [0.0; term_count]
      for at, edit entry in uncertainties { entry = (step.covariances[at][at] * variance).sqrt() }
      return Fit { terms, uncertainties, covariances: step.covariances }
    }
  }

  fail Refusal.no_convergence
}

// Finds terms that suit most of the observations, by least squares in which each one counts for
// less the further it lies beyond the median miss (Cauchy's weights). A plain fit bends toward
// wrong stars, so that two or three of them can hide one another and make good sightings look bad.
//
// These terms only serve to find outliers, so they're used even if they haven't quite converged.
pub fn robust_terms(observations: [Observation]) -> Terms {
  proved require observations.size >= min_sightings

  found = robust_search(observations, first_guess(observations))

  // The search can settle on a wrong star that stands alone, at the others' expense. So fit without
  // each such sighting, and go without the one that's furthest from where the others would put it.
  covariances = step_from(found, observations, _ => 1.0).covariances
  var best = found, furthest = medians_to_go_without
  for at, observation in observations {
    share = leverage([observation], found, covariances)
    if share <= max_leverage { continue }
    others = observations[..at] + observations[at + 1..]
    without = robust_search(others, found) catch _ { continue }

    // The less the others can check it, the further they'd miss it even if it were good.
    medians =
      observation.miss(without).length() * (1.0 - share).sqrt() / typical_miss(others, without)
    if medians > furthest { (best, furthest) = (without, medians) }
  }

  best
}

// Noise alone hardly ever puts a sighting this many median misses away.
const medians_to_go_without = 7.0

fn robust_search(observations: [Observation], start: Terms, steps: Int = max_steps) -> Terms {
  var terms = start
  for _ in 0..steps {
    scale = 2.0 * typical_miss(observations, terms)
    step = step_from(terms, observations, miss => 1.0 / (1.0 + (miss / scale).powi(2)))
    terms = moved(terms, step)
    if is_negligible(step) { break }
  }

  terms
}

// Guesses are tried on this many sightings at most, so that a long night doesn't take longer.
const sample_size = 50

// A search from a good guess is close by then, and one from a bad guess may never settle.
const trial_steps = 15

// This many sightings are synced on, since some may be of the wrong star.
const sync_count = 8

// A mount that was never synced may have any index error on either axis. Searching from far away
// can end at the wrong terms, so search from syncs on a few sightings, and see which ends best.
// Which starts best is no guide, since in a small part of the sky a sync on the wrong side of the
// pier can suit the rest better than the right one.
fn first_guess(observations: [Observation]) -> Terms {
  // Most mounts are synced already, and for those the other guesses would only take time.
  if median_miss(observations, model.perfect_mount) < F64(angle.degree) {
    return model.perfect_mount
  }

  var starts: List<Terms> = [model.perfect_mount]
  for observation in spread(observations, sync_count) { starts.extend(observation.syncs()) }

  // If the sample can't tell the terms apart, all the sightings still might.
  sample = spread(observations, sample_size)
  guesses = starts.map(start => robust_search(sample, start, trial_steps) catch _ { start })
  misses = guesses.map(guess => median_miss(observations, guess))
  guesses[misses.find_min_by(miss => miss) else panic("there's always a guess")]
}

// Returns up to `count` of the observations, evenly spaced.
fn spread(observations: [Observation], count: Int) -> List<Observation> {
  size = min(count, observations.size)
  List.filled_by(size, at => observations[at * observations.size / size])
}

// Readings are in whole arcseconds, so a smaller miss would only measure their rounding.
fn typical_miss(observations: [Observation], terms: Terms) -> F64 {
  max(median_miss(observations, terms), 1.0)
}

fn median_miss(observations: [Observation], terms: Terms) -> F64 {
  misses = observations.map(observation => observation.miss(terms).length())
  misses.sorted_by(miss => miss)[misses.size / 2]
}

pub fn sum_of_squares(observations: [Observation], terms: Terms) -> F64 {
  observations.sum(observation => observation.miss(terms).length_squared())
}

// Solves for the change in the terms that would be best if the model were linear. `weight_of` is
// given the size of an observation's miss.
fn step_from(
  terms: Terms,
  observations: [Observation],
  weight_of: fn(F64) -> F64,
) -> Solution<term_count> {
  variables = Dual.variables(terms)
  var equations = NormalEquations.new<term_count>()
  for observation in observations {
    miss = observation.miss(variables)
    weight = weight_of(miss.to_f64().length())
    for part in [miss.x, miss.y, miss.z] { equations.add(part.d, -part.v, weight) }
  }

  equations.solve() else fail Refusal.undetermined
}

fn moved(terms: Terms, step: Solution<term_count>) -> Terms {
  var next = terms
  for at in 0..term_count { next[at] += step.unknowns[at] }
  model.upright(next)
}

fn is_negligible(step: Solution<term_count>) -> Bool {
  step.unknowns.all(change => change.abs() < tolerance)
}
