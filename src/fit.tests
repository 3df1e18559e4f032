import ./angle
import ./made_up { Night, TermSize }
import ./sightings { Sighting }
import ./sky

fn fit_all(made: [Sighting]) -> Fit {
  observations = made_up.observations(made)
  if observations.size < min_sightings { panic("the test makes enough") }
  least_squares(observations, model.perfect_mount)
}

test "known terms are found from anywhere on Earth, up to the rounding of the readings" (
  seed: u64,
  latitude: angle.Latitude,
  sizes: [TermSize; 6],
) {
  known = made_up.terms_of(sizes)
  fit = fit_all(Night { seed, latitude, terms: known, count: 60 }.sightings())
  for at in 0..term_count { expect fit.terms[at].is_near(known[at], 1.0) }
}

test "wherever the search starts, CH, NP and ME end within a quarter turn" (
  seed: u64,
  sizes: [angle.Difference; 6],
) {
  observations = made_up.observations(Night { seed }.sightings())
  if observations.size < min_sightings { panic("the test makes enough") }
  fit = least_squares(observations, made_up.terms_of(sizes)) catch _ { return }
  expect [2, 3, 5].all(at => fit.terms[at].abs() <= 324_000.0)
}

test "no change to a term makes the sum of squares smaller" (seed: u64, flips: Bool) {
  made = Night { seed, flips, noise: 30.0 }.sightings()
  (observations, best) = (made_up.observations(made), fit_all(made).terms)
  for at in 0..term_count {
    var other = copy best
    other[at] += each(-0.01, 0.01)
    expect sum_of_squares(observations, other) > sum_of_squares(observations, best)
  }
}

test "every sighting of a long night counts, whatever their order" {
  made = Night { count: each(101, 3001), noise: 30.0 }.sightings()
  (forward, backward) = (fit_all(made), fit_all(made.reversed()))
  for at in 0..term_count {
    expect forward.terms[at].is_near(backward.terms[at], 1e-6)
    expect forward.uncertainties[at].is_near(backward.uncertainties[at], 1e-6)
  }

  // Taking each sighting twice changes only the degrees of freedom.
  shrinkage = (F64(2 * made.size - 6) / F64(4 * made.size - 6)).sqrt()
  twice = fit_all(made + made)
  for at in 0..term_count {
    expect twice.uncertainties[at].is_near(forward.uncertainties[at] * shrinkage, 1e-6)
  }
}

test "the uncertainties match how far the terms scatter over many nights" {
  nights = 600
  var squared_errors = [0.0; term_count]
  for seed in 0..nights {
    fit = fit_all(Night { seed: u64(seed), count: 12, noise: 20.0 }.sightings())
    for at in 0..term_count {
      squared_errors[at] += ((fit.terms[at] - made_up.terms[at]) / fit.uncertainties[at]).powi(2)
    }
  }

  // With 18 degrees of freedom, Student's t has a variance of 18 / 16.
  expect (squared_errors.sum() / F64(nights * term_count)).is_near(1.125, 0.1)
  expect squared_errors.all(sum => (sum / F64(nights)).is_near(1.125, 0.25))
}

// Finds a leverage the slow way, by moving the first `count` sightings together and fitting again.
fn most_followed(made: [Sighting], count: Int) -> F64 {
  (fitted, first) = (fit_all(made), made_up.observations(made[..count]))
  var most = 0.0
  for degrees in 0..180 by 15 {
    direction = F64(degrees).to_radians()
    var wrong = copy made
    for at in 0..count {
      edit mount = wrong[at].mount
      west = angle.nearest(200.0 * direction.cos() / angle.radians(mount.declination).cos())
      mount.hour_angle = angle.wrap(mount.hour_angle + west)
      mount.declination += angle.nearest(200.0 * direction.sin())
    }

    bent = fit_all(wrong).terms
    shifts = first.map(observation => observation.miss(bent) - observation.miss(fitted.terms))
    most = max(most, shifts.sum(it => it.y).hypot(shifts.sum(it => it.z)) / F64(count))
  }

  most / 200.0
}

test "a sighting's leverage is the most that the model follows an error in it" (
  seed: u64,
  flips: Bool,
) {
  made = Night { seed, flips, count: 12 }.sightings()
  (fitted, first) = (fit_all(made), made_up.observations(made)[0])
  expect leverage([first], fitted.terms, fitted.covariances).is_near(most_followed(made, 1), 0.03)
}

type Times = Int where 2 <= it <= 8
type Gap = Int where 10 <= it <= 3600

test "a star's leverage is the most that the model follows an error in all its sightings" (
  seed: u64,
  flips: Bool,
  times: Times,
  gap: Gap,
) {
  night = Night { seed, flips, count: 13 }
  all = night.sightings()
  followed = night.follow(all[0], times, gap)
  made = followed + all[1..]
  fitted = fit_all(made)
  expect leverage(made_up.observations(followed), fitted.terms, fitted.covariances)
    .is_near(most_followed(made, followed.size), 0.03)
}

test "sightings of one place, or along one declination, are refused" {
  made = Night { flips: false }.sightings()
  expect fit_all(List.filled(20, made[0])) fails :undetermined

  along = made.map(sighting => {
    at = sky.LocalPosition { ..sighting.star, declination: 60 * angle.degree }
    Sighting { ..sighting, star: at, mount: at }
  })

  expect fit_all(along) fails :undetermined
}

test "the robust terms ignore wrong stars that ruin a plain fit" {
  var made = Night { noise: 5.0 }.sightings()
  for at in 0..5 { made[at].mount.declination += 3 * angle.degree }
  observations = made_up.observations(made)
  if observations.size < min_sightings { panic("the test makes enough") }
  (robust, plain) = (robust_terms(observations), fit_all(made).terms)
  for at in 0..term_count { expect robust[at].is_near(made_up.terms[at], 10.0) }
  expect not plain[1].is_near(made_up.terms[1], 100.0)
}
