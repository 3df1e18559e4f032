// Decides where to send the mount for each target.
import ./angle
import ./model { Observation, Terms }
import ./sightings { Target }
import ./sky { Position }

pub type Verdict = aimed(Position) | below_horizon | out_of_reach

// `miss` is how far from the star the model puts the astronomer's own reading, in arcseconds.
pub data Answer { target: Target, verdict: Verdict, miss: angle.Difference? }

pub fn answer(target: Target, terms: Terms) -> Answer {
  claim identical(result.target, target)

  // A target below the horizon is said to be so, which leaves it no position. No other target is.
  claim (result.verdict is :below_horizon) == (target.altitude() < 0)

  // Any other has a position, unless there's no reading for its refracted star on its own side.
  claim if target.altitude() >= 0 {
    star = target.site.refracted(target.local_star(), target.air)
    (result.verdict is :out_of_reach) == model.readings_for(star, target.pier, terms).is_empty()
  }

  // By the rotations that a fit uses, a position points at the star.
  claim if result.verdict is :aimed(position) {
    Observation(target.sighting(position)).separation(terms) <= 1.01
  }

  claim (result.miss is none) == (target.reading is none or target.altitude() < 0)

  if target.is_below_horizon() {
    return Answer { target, verdict: :below_horizon, miss: none }
  }

  Answer { target, verdict: verdict(target, terms), miss: miss(target, terms) }
}

// In arcseconds. Rounding moves each axis by up to half of one. The hundredth is for the search's
// own error, which only shows if NP makes the axes almost parallel, so that those halves add up.
const largest_error = 1.01

fn verdict(target: Target, terms: Terms) -> Verdict {
  proved require not target.is_below_horizon()

  star = target.site.refracted(target.local_star(), target.air)
  reading = model.readings_for(star, target.pier, terms).first() else return :out_of_reach
  position = reading.among_stars(target.sidereal_time)
  if not (Observation(target.sighting(position)).separation(terms) <= largest_error) {
    panic("the reading that was worked out points at the star")
  }

  :aimed(position)
}

fn miss(target: Target, terms: Terms) -> angle.Difference? {
  proved require not target.is_below_horizon()

  Observation(target.sighting(try target.reading)).residual(terms).total
}
