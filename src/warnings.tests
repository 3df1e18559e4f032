import time
import ./angle
import ./input_csv
import ./made_up { Night, in_one_file, mistake }
import ./model { Terms }
import ./nights
import ./report { text_of }
import ./rounds { TooFew }
import ./sightings { Sighting }
import ./sky { Position }

fn is_flagged(outcome: Outcome, at: Int) -> Bool {
  not outcome.entries[at].is_kept() or text_of(outcome).contains("can't check line {at + 2}.")
}

test "a wrong star doesn't go unnoticed if it's the only one in the north" {
  made = made_up.lone_northern_star(u64(each(0..20)), error: 3600, others: 19, degrees_north: 70)
  expect is_flagged(rounds.settle(made), 0)
}

type Step = Int where -1 <= it <= 1
type Few = Int where 1 <= it <= 3

// Returns a night in the south, and stars that stand apart from it: in the north, or across the
// pier.
fn stars_apart(seed: u64, is_across_pier: Bool) -> (Night, List<Sighting>) {
  south = made_up.low_night(seed)
  apart = if is_across_pier {
    Night { seed: seed +% 1, count: 30, noise: 10.0 }.sightings().filter(it => it.pier == :west)
  } else {
    south.in_the_north().sightings()
  }

  (south, apart)
}

fn does_little_harm(outcome: Outcome, right: [Sighting]) -> Bool {
  made_up.observations(right).all(seen => seen.residual(outcome.fit.terms).total < 240)
}

// The wrong star is one of a few that stand apart.
test "a wrong star is thrown out or warned of, or else does little harm" (
  seed: u64,
  few: Few,
  is_across_pier: Bool,
  west: Step,
  north: Step,
) {
  (south, apart) = stars_apart(seed, is_across_pier)
  right = in_one_file(apart.first_items(few), south.sightings())
  var made = copy right
  error = each(400, 1200, 3600)
  mistake(edit made[0], west * error, north * error)
  outcome = rounds.settle(made)
  expect is_flagged(outcome, 0) or does_little_harm(outcome, right)
}

type Times = Int where 1 <= it <= 12
type Gap = Int where 10 <= it <= 900

// The wrong star is one of a few that stand apart, as above, and is centred again and again.
test "a wrong star is thrown out or warned of however often it's centred, or does little harm" (
  seed: u64,
  few: Few,
  is_across_pier: Bool,
  times: Times,
  gap: Gap,
  west: Step,
  north: Step,
) {
  (south, apart) = stars_apart(seed, is_across_pier)
  followed = south.follow(apart[0], times, gap)
  right = in_one_file(followed, apart.first_items(few)[1..] + south.sightings())
  var made = copy right
  error = each(400, 1200, 3600)
  for at in 0..followed.size { mistake(edit made[at], west * error, north * error) }
  read_back = input_csv.parse_sightings(made_up.csv(made, gap))
  outcome = rounds.settle(read_back) catch _ {
    // It has got the good ones thrown out, as in the test below, so there's no model to warn about.
    expect followed.size > 1 and rounds.settle(right).entries.count(it => it.is_kept()) > 12
    return
  }

  are_all_flagged = every at in 0..followed.size { is_flagged(outcome, at) }
  kept = right[..followed.size].filter(it => outcome.entries[it.line - 2].is_kept())
  on_sky =
    F64(error) * (F64(west) * angle.radians(right[0].star.declination).cos()).hypot(F64(north))

  // With no warning, several sightings can pull the model up to three quarters of the way to the
  // wrong star, give or take the noise.
  expect are_all_flagged
    or does_little_harm(outcome, right)
    or (kept.size > 1 and mean_miss(kept, outcome.fit.terms) < 0.75 * on_sky + 30.0)
}

fn mean_miss(made: [Sighting], terms: Terms) -> F64 {
  residuals = made_up.observations(made).map(seen => seen.residual(terms))
  F64(residuals.sum(it => it.east)).hypot(F64(residuals.sum(it => it.north))) / F64(made.size)
}

// The terms take up 74% of the error if there are two other stars in the north, and more with one.
test "a star that the others can only just check isn't warned of" {
  (south, apart) = stars_apart(0, false)
  var followed = south.follow(apart[0], 4, gap: 10)
  for edit sighting in followed { mistake(edit sighting, 0, -400) }
  expect unchecked_lines(rounds.settle(in_one_file(followed, apart[1..3] + south.sightings())))
    == []
  expect unchecked_lines(rounds.settle(in_one_file(followed, apart[2..3] + south.sightings())))
    == [2, 3, 4, 5]
}

fn outvoted_night(seed: u64, times: Int, gap: Int, west: Int, north: Int) -> List<Sighting> {
  (south, apart) = stars_apart(seed, false)
  var followed = south.follow(apart[0], times, gap)
  for edit sighting in followed { mistake(edit sighting, west, north) }
  in_one_file(followed, south.sightings())
}

// A wrong star may cost good sightings, so long as it spoils no model without a warning.
test "a wrong star that gets most of the good ones thrown out gives no model" {
  expect rounds.settle(outvoted_night(4, 7, 10, 0, -1200)) fails TooFew { .. }
  expect rounds.settle(outvoted_night(4, 9, 10, 3600, -3600)) fails fit.Refusal.undetermined
  expect rounds.settle(outvoted_night(13, 10, 20, 0, -3600)) fails fit.Refusal.no_convergence
}

test "a wrong star that costs good sightings is warned of, if there's a model" {
  var costly_nights = 0
  for seed in 0..20 {
    outcome = rounds.settle(outvoted_night(u64(seed), 5, 10, 0, -1200)) catch _ { continue }
    if outcome.entries[5..].all(entry => entry.is_kept()) { continue }
    costly_nights += 1
    expect unchecked_lines(outcome).first_items(5) == [2, 3, 4, 5, 6]
  }

  expect costly_nights > 0
}

// Returns the lines that are warned of, with these rows after the header and before the rest.
fn unchecked_with(first: [Str], rest: [Str]) -> List<Int> {
  header = nights.wrong_twice.lines()[0]
  unchecked_lines(
    rounds.settle(input_csv.parse_sightings("{header}\n{first.join("\n")}\n{rest.join("\n")}"))
  )
}

test "sightings are of one star if their positions round alike, whatever their names" {
  rows = nights.wrong_twice.lines()
  renamed = rows[14].replace("Twice", "Other")
  alike = renamed.replace("92.10221,26.40033", each("06:08:24.53,+26:24:01", "92.1022,26.4003"))
  expect unchecked_with([rows[13]], rows[1..13] + [alike[..]]) == [2, 15]

  apart = rows[14].replace("92.10221,26.40033", each("92.1025,26.40033", "92.10221,26.4006"))
  expect unchecked_with([rows[13]], rows[1..13] + [apart[..]]) == []
}

// Fits these rows, followed by a night on the east of the pier.
fn on_the_west(rows: [Text]) -> Outcome {
  east = nights.wrong_twice.lines()[..13]
  text = "{east[0]},equinox\n{rows.join("\n")}\n{east[1..].join(",\n")},"
  rounds.settle(input_csv.parse_sightings(text))
}

fn unchecked_on_the_west(rows: [Text]) -> List<Int> { unchecked_lines(on_the_west(rows)) }

// The mount was centred on a star that's 6 arcminutes from this one.
fn wrong_row(at: Str, position: Str, equinox: Str) -> Text {
  "Wrong,{at},45,0,{position},92.05544,26.43329,west,{equinox}"
}

const in_j2000 = "06:06:44.4,+26:22:38"

// Its right ascension of date rounds to 06:08:25.33 until 21:00, and to 06:08:25.40 from 21:04.
test "a J2000 star can't vouch for itself when its position of date moves on" {
  early = wrong_row("2027-01-06T21:00:00Z", in_j2000, "J2000")
  late = wrong_row("2027-01-06T21:04:00Z", in_j2000, "J2000")
  expect unchecked_on_the_west([early, late]) == [2, 3]

  converted_early = wrong_row("2027-01-06T20:56:00Z", "06:08:25.33,+26:22:20", "JNow")
  converted_late = wrong_row("2027-01-06T21:08:00Z", "06:08:25.40,+26:22:20", "JNow")
  expect unchecked_on_the_west([converted_early, early]) == [2, 3]
  expect unchecked_on_the_west([converted_early, late]) == []
  expect unchecked_on_the_west([converted_early, converted_late, late, early]) == [2, 3, 4, 5]
}

test "a wrong J2000 star is thrown out or warned of, on however many nights it's centred" (
  days: List<u8>,
) {
  first = time.parse("2027-01-06T21:00:00Z") else panic("that's a time")
  sidereal_day = 86_164s
  rows = Set.of(days).keys().first_items(8).map(day => {
    wrong_row(time.format(first + sidereal_day * Int(day)), in_j2000, "J2000")
  })

  outcome = on_the_west(rows) catch TooFew(_) {
    // A wrong star may cost good sightings, and this night has none to spare. Here that takes more
    // than one sighting of it.
    expect rows.size > 1
    return
  }

  for at in 0..rows.size { expect is_flagged(outcome, at) }
}

test "a J2000 position is warned of by its position of date too, and not if it can be checked" {
  (south, apart) = stars_apart(0, false)
  var made = in_one_file(south.follow(apart[0], 4, gap: 10), south.sightings())
  j2000 = Position { right_ascension: 0, declination: 0 }
  for edit sighting in made[..6] { sighting.j2000 = j2000 }
  outcome = rounds.settle(made)
  expect unchecked_stars(outcome.fit, outcome.entries, stars.by_either_position(made)).is_empty()
  expect unchecked_lines(outcome) == [2, 3, 4, 5]
}

test "a repeat or an outlier isn't warned of with its star's kept sightings" {
  rows = nights.wrong_twice.lines()
  wild = rows[14].replace("26.46677", "36.46677")
  expect unchecked_with([rows[13], wild[..], rows[14], rows[13]], rows[1..13]) == [2, 4]
}

test "a star's sightings from the other side of the pier are judged apart" {
  night = Night { count: 16, flips: false }
  east = night.sightings()
  west = night.follow(Sighting { ..east[0], pier: :west }, 3)[1..]
  expect unchecked_lines(rounds.settle(in_one_file(west, east))) == [2, 3]
}

test "a right ascension of 360 degrees is that of 0" {
  (south, apart) = stars_apart(1, true)
  var made = in_one_file(south.follow(apart[0], 2), south.sightings())
  (made[0].right_ascension, made[1].right_ascension) = (0, angle.turn)
  expect unchecked_lines(rounds.settle(made)) == [2, 3]
}

test "a long night from all over the sky has no warning" {
  made = Night { seed: u64(each(0..20)), count: 60, flips: each(true, false) }.sightings()
  expect not text_of(rounds.settle(made)).contains("Warning")
}

type Mishap = no_mishap | wrong_star | pasted_twice | not_risen

// Returns sightings from one side of the pier, one for each mishap, and 16 good ones from the
// other.
fn lopsided_night(seed: u64, side: PierSide, mishaps: [Mishap]) -> List<Sighting> {
  all = Night { seed, count: 100, noise: 10.0 }.sightings()
  var few = List<Sighting>()
  for at, mishap in mishaps {
    var sighting = all.filter(it => it.pier == side)[at]
    if mishap == :not_risen { sighting.star.declination = -80 * angle.degree }
    if mishap == :wrong_star {
      mistake(edit sighting, 0, if at % 2 == 0 { 3600 } else { -3600 })
    }

    if mishap == :pasted_twice { few.push(sighting) }
    few.push(sighting)
  }

  in_one_file(few, all.filter(it => it.pier != side)[..16])
}

test "a side is warned of just if the report shows an outlier there, and nothing kept" (
  seed: u64,
  side: PierSide,
  mishaps: List<Mishap>,
) {
  made = lopsided_night(seed, side, mishaps.first_items(4))
  printed = text_of(rounds.settle(made))
  rows = printed.lines().last_items(made.size)[..made.size - 16]
  is_lost = rows.any(row => row.contains("outlier")) and not rows.any(row => row.ends_with("kept"))
  expect printed.count("was thrown out") == if is_lost { 1 } else { 0 }
  expect printed.contains(
    "\n\nWarning: every sighting on the {side.name} of the pier was thrown out. "
      + "Take more there before you load the model.\n\nTerm "
  ) == is_lost
}

fn is_said_to_be_swapped(outcome: Outcome) -> Bool {
  text_of(outcome).contains(
    "\n\nWarning: east and west may be swapped. A star that's still rising usually has pier west.\n\nTerm "
  )
}

fn opposite(side: PierSide) -> PierSide {
  if side == :east { :west } else { :east }
}

test "a flipping mount's night is warned of just if its sides are swapped, at any latitude" (
  seed: u64,
  latitude: angle.Latitude,
  is_swapped: Bool,
) {
  var made = Night { seed, latitude, count: 40, noise: 10.0 }.sightings()
  if is_swapped {
    for edit sighting in made { sighting.pier = opposite(sighting.pier) }
  }

  expect is_said_to_be_swapped(rounds.settle(made)) == is_swapped
}

// This mount reads the same from either side, so its sightings fit whichever side they're given.
fn either_side(count: Int) -> List<Sighting> {
  Night { count, terms: model.perfect_mount, noise: 10.0 }.sightings()
}

test "more than half of the kept sightings have to be on the unusual side, and no others count" {
  (kept, unusual) = (each(20, 21), each(10, 11))
  var made = either_side(kept + 4)
  others_are_unusual = each(true, false)
  for at, edit sighting in made {
    if at < unusual or (at >= kept and others_are_unusual) {
      sighting.pier = opposite(sighting.pier)
    }
  }

  for at in kept..kept + 2 { mistake(edit made[at], 0, 3600) }
  for at in kept + 2..kept + 4 { made[at].star.declination = -80 * angle.degree }
  repeats = if others_are_unusual { made[..2] } else { made[11..13] }
  outcome = rounds.settle(in_one_file(made, repeats))
  expect outcome.entries.count(entry => entry.is_kept()) == kept
  expect is_said_to_be_swapped(outcome) == (unusual == 11)
}

test "rising stars on the east are only warned of if a sighting on the west is kept" {
  var made = copy either_side(60).filter(it => it.pier == :west)[..20]
  for edit sighting in made[3..] { sighting.pier = :east }
  expect is_said_to_be_swapped(rounds.settle(made[2..]))
  expect not is_said_to_be_swapped(rounds.settle(made[3..]))

  mistake(edit made[2], 0, 3600)
  expect not is_said_to_be_swapped(rounds.settle(made[2..]))
}
