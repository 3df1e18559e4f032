import extra/space
import ./made_up { Night, lone_northern_star }
import ./sky { LocalPosition }

fn lines_with(entries: [Entry], is_wanted: fn(Verdict) -> Bool) -> List<Int> {
  entries.filter(entry => is_wanted(entry.verdict)).map(entry => entry.sighting.line)
}

fn Outcome.outlier_lines(self) -> List<Int> { lines_with(@entries, it => it is :outlier(_)) }

// Returns a sighting whose star has this altitude, due south of a site at 50 degrees north.
fn at_altitude(like: Sighting, altitude: Int) -> Sighting {
  at = LocalPosition { hour_angle: 0, declination: altitude - 40 * angle.degree }
  Sighting { ..like, line: 99, star: at, mount: at, air: sky.Air { pressure: 0.0 } }
}

test "a good night keeps everything, in one round" {
  outcome = settle(Night { seed: u64(each(0..20)), noise: each(0.0, 15.0) }.sightings())
  expect outcome.rounds == 1 and outcome.entries.all(entry => entry.is_kept())
}

test "twelve sightings are enough, and eleven aren't" {
  expect settle(Night { count: 12 }.sightings()).rounds == 1
  expect settle(Night { count: each(0, 1, 11) }.sightings()) fails TooFew { .. }
}

test "outliers and sightings below the horizon don't count toward the twelve" {
  var made = Night { count: 12 }.sightings()
  if each(true, false) {
    made[3].mount.declination += 3600
  } else {
    made[3] = at_altitude(made[3], -1)
  }

  expect settle(made) fails TooFew { .. }
}

test "a star on the horizon is used, and one an arcsecond below it changes nothing" {
  made = Night { terms: model.perfect_mount, noise: 10.0 }.sightings()
  expect settle(made + [at_altitude(made[0], 0)]).entries[30].verdict == :kept

  below =
    settle(made + [at_altitude(made[0], each(-1, -5 * angle.degree - 396, -50 * angle.degree))])
  expect below.entries[30].verdict == :below_horizon
  expect below.fit == settle(made).fit
}

test "copies of any sightings leave the model and its uncertainties as they were" (
  seed: u64,
  copied: List<u8>,
) {
  var made = Night { seed, noise: 10.0 }.sightings()
  made[0].mount.declination += angle.degree
  copies = copied.map(at => Sighting { ..made[Int(at) % made.size], line: 99, name: "again" })
  expect settle(made + copies).fit == settle(made).fit
}

// Returns what each sighting is taken for, before any fit.
pub fn first_verdicts(made: [Sighting]) -> List<Verdict> {
  screen(made).map(entry => entry.verdict)
}

// The mount may read anything at all for up to a fifth of the sightings.
test "wrong stars are thrown out, and the model is that of the good ones" (
  seed: u64,
  flips: Bool,
  readings: [LocalPosition?; 8],
) {
  var made = Night { seed, flips, count: 40, noise: 10.0 }.sightings()
  var good = copy made[8..], wrong_lines = List<Int>()
  for at, reading in readings {
    if reading is some(wrong)
        and space.angle_between(wrong.direction(), made[at].mount.direction())
          > angle.radians(600) {
      made[at].mount = wrong
      wrong_lines.push(made[at].line)
    } else {
      good.push(made[at])
    }
  }

  (outcome, expected) = (settle(made), settle(good).fit)
  expect outcome.outlier_lines() == wrong_lines
  for at in 0..model.term_count {
    expect outcome.fit.terms[at].is_near(expected.terms[at], 0.01)
    expect outcome.fit.uncertainties[at].is_near(expected.uncertainties[at], 0.01)
  }
}

test "three wrong stars among fifteen don't hide one another" {
  var made = Night { seed: u64(each(0..20)), count: 15, noise: 10.0 }.sightings()
  for at in 0..3 { made[at].mount.declination += 1800 }
  expect settle(made).outlier_lines() == [2, 3, 4]
}

// With fewer on its side, the terms can bend to suit a wrong star. The report then warns of it.
test "a wrong star is found if it's one of just three on its side of the pier" {
  all = Night { seed: u64(each(0..40)), count: 60, noise: 10.0 }.sightings()
  var made = all.filter(it => it.pier == :west)[..3] + all.filter(it => it.pier == :east)[..12]
  made[0].mount.hour_angle = angle.wrap(made[0].mount.hour_angle + each(900, -3600))
  expect settle(made).outlier_lines() == [made[0].line]
}

test "a lone wrong star doesn't get the good ones thrown out" {
  expect settle(lone_northern_star(3711, angle.degree)).outlier_lines() == [2]
}

test "a lone star that's degrees off is thrown out, on every night" {
  made = lone_northern_star(u64(each(0..100)), each(2, -5) * angle.degree)
  expect not settle(made).entries[0].is_kept()
}

test "fewer than one in a hundred good nights of twelve sightings are refused" {
  var refused = 0
  for seed in 0..1000 {
    _ = settle(Night { seed: u64(seed), count: 12, noise: 10.0 }.sightings()) catch _ {
      refused += 1
    }
  }

  expect refused < 10
}

test "a smaller outlier shows once the larger ones are gone" {
  var made = Night { count: 40, noise: 10.0 }.sightings()
  for at in 0..14 {
    made[at].mount.declination += if at % 2 == 0 { 9000 } else { -9000 }
  }

  made[20].mount.declination += 80  // This puts it between the first limit and the second.
  outcome = settle(made)
  expect lines_with(outcome.entries, it => it == :outlier(1)).size == 14
  expect lines_with(outcome.entries, it => it == :outlier(2)) == [22]
  expect outcome.rounds == 3
}

fn expect_index_error_is_found(seed: u64, index_error: Int) {
  var terms = made_up.terms
  terms[0] = F64(index_error)
  found = settle(Night { seed, terms }.sightings()).fit.terms
  expect found[0].abs() <= 648_000.0 and angle.nearest(found[0] - terms[0]).abs() <= 2
  for at in 1..model.term_count { expect found[at].is_near(terms[at], 2.0) }
}

test "any index error in hour angle is found" (seed: u64, index_error: angle.Difference) {
  expect_index_error_is_found(seed, index_error)
}

test "an index error near half a turn is found, and is within half a turn" {
  expect_index_error_is_found(u64(each(0..5)), each(640_000, 648_000, -647_000, -600_000))
}

fn expect_both_index_errors_are_found(seed: u64, flips: Bool, hour_angle: Int, declination: Int) {
  var terms = made_up.terms
  (terms[0], terms[1]) = (F64(hour_angle), F64(declination))
  found = settle(Night { seed, terms, flips, count: 60 }.sightings()).fit.terms
  for at in 0..2 { expect angle.nearest(found[at] - terms[at]).abs() <= 5 }
  for at in 2..model.term_count { expect found[at].is_near(terms[at], 5.0) }
}

test "any index errors on both axes are found" (
  seed: u64,
  flips: Bool,
  hour_angle: angle.Difference,
  declination: angle.Difference,
) {
  expect_both_index_errors_are_found(seed, flips, hour_angle, declination)
}

test "index errors at every eighth of a turn are found" {
  eighth = angle.turn / 8
  expect_both_index_errors_are_found(1, each(true, false), each(0..8) * eighth, each(0..8) * eighth)
}

// A search that starts at the nearest quarter turn of each is refused here.
test "index errors of -134 and -70 degrees are found" {
  expect_both_index_errors_are_found(12, false, -483_326, -250_601)
}

test "a mount that was never synced is found, even if some of the syncs are on wrong stars" {
  terms: Terms = [400_000.0, -500_000.0, 95.0, -60.0, 180.0, -420.0]
  var made = Night { seed: u64(each(0..10)), terms, count: 40, noise: 10.0 }.sightings()
  for at in 0..35 by 5 { made[at].mount = made[at + 1].mount }
  outcome = settle(made)
  expect outcome.outlier_lines() == [2, 7, 12, 17, 22, 27, 32]
  for at in 0..model.term_count { expect outcome.fit.terms[at].is_near(terms[at], 30.0) }
}

// Within a few times their uncertainties, which are large if the stars are close together.
fn expect_terms_are_found(fitted: Fit, known: Terms) {
  for at in 0..model.term_count {
    expect F64(angle.nearest(fitted.terms[at] - known[at]).abs()) < 8.0 * fitted.uncertainties[at]
  }
}

test "a rough mount's terms aren't turned over when one star is followed across the meridian" {
  terms: Terms = [4665.0, 646.0, -2961.0, -761.0, -7513.0, -9097.0]
  declinations = (20 * angle.degree, 20 * angle.degree + 1)
  made = Night { seed: u64(each(0..20)), terms, declinations, count: 15, noise: 10.0 }.sightings()
  expect_terms_are_found(settle(made).fit, terms)
}

test "a polar axis that's 15 degrees out is found from a balcony, despite a wrong star" {
  terms: Terms = [-1413.0, -15_467.0, 454.0, 32.0, -53_700.0, 54_023.0]
  var made = Night {
    seed: u64(each(0..20)),
    terms,
    declinations: (-20 * angle.degree, 30 * angle.degree),
    reach: 45 * angle.degree,
    count: 15,
    noise: 10.0,
  }.sightings()

  made[5].mount.declination += 5 * angle.degree
  outcome = settle(made)
  expect outcome.outlier_lines() == [7]
  expect_terms_are_found(outcome.fit, terms)
}

// Here the syncs that start out best are all on the wrong side of the pier.
test "a mount that's half a turn out is found from a narrow window" {
  terms: Terms = [634_764.0, 0.0, 0.0, 0.0, 0.0, 46_751.0]
  var made = Night {
    seed: 0,
    terms,
    declinations: (0, 15 * angle.degree),
    reach: 21 * angle.degree,
    count: 40,
    noise: 2.0,
  }.sightings()

  made[5].mount.declination -= made[5].mount.declination.sign() * 5 * angle.degree
  expect_terms_are_found(settle(made).fit, terms)
}

type PolarError = Int where -20 * angle.degree <= it <= 20 * angle.degree
type Southmost = Int where -20 <= it <= 50
type Span = Int where 15 <= it <= 30
type Reach = Int where 20 <= it <= 180

// The fit can't be the best one if the mount's real terms suit the sightings better.
test "any mount is found from any window on the sky" (
  seed: u64,
  flips: Bool,
  index_errors: [angle.Difference; 2],
  tilts: [made_up.TermSize; 2],
  polar_errors: [PolarError; 2],
  southmost: Southmost,
  span: Span,
  reach: Reach,
) {
  terms = made_up.terms_of([
    index_errors[0],
    index_errors[1],
    tilts[0],
    tilts[1],
    polar_errors[0],
    polar_errors[1],
  ])
  var made = Night {
    seed,
    flips,
    terms,
    declinations: (southmost * angle.degree, (southmost + span) * angle.degree),
    reach: reach * angle.degree,
    count: 40,
    noise: 2.0,
  }.sightings()

  made[5].mount.declination -= made[5].mount.declination.sign() * 5 * angle.degree
  outcome = settle(made)
  kept = kept_observations(outcome.entries)
  expect outcome.outlier_lines() == [7]
  expect fit.sum_of_squares(kept, outcome.fit.terms) <= fit.sum_of_squares(kept, terms)
  expect_terms_are_found(outcome.fit, terms)
}

test "the limit is seven medians, and at least five arcseconds" {
  expect outlier_limit([900, 10, 12, 3, 11]) == 77
  expect outlier_limit([0, 0, 0, 2]) == 5
}

test "any sightings at all are fitted or refused, without a panic" (
  a: [Sighting; 14],
  more: List<Sighting>,
) {
  outcome = settle(more + a.list()) catch _ { return }
  expect outcome.fit.terms.all(term => term.abs() <= 648_000.0)
  expect outcome.fit.uncertainties.all(uncertainty => uncertainty.is_finite())
}
