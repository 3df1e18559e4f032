// The six-term model: where a mount really points, given what it reads, and the other way around.
import vectors { Vec3, vec3 }
import extra/dual { Elementary }
import extra/space { Quat }
import ./angle
import ./sightings { PierSide, Sighting }
import ./sky { LocalPosition }

pub const term_count = 6

pub table Term      | code: Str | meaning: Str {
  hour_angle_index  | "IH"      | "index error in hour angle"
  declination_index | "ID"      | "index error in declination"
  collimation       | "CH"      | "collimation error"
  non_perpendicular | "NP"      | "axes not perpendicular"
  polar_azimuth     | "MA"      | "polar axis east of the north pole"
  polar_elevation   | "ME"      | "polar axis below the north pole"
}

// A value for each Term, in that order and in arcseconds.
pub type Terms = [F64; term_count]

pub const perfect_mount: Terms = [0.0; term_count]

// Eight sets of terms point a mount in just the same way, since a part that's tilted past a quarter
// turn can be made up for by half a turn of the axes. Returns the set with no such tilt, which is
// the only one that first-order corrections suit, and with each term within half a turn.
pub fn upright(terms: Terms) -> Terms {
  half_turn = F64(angle.half_turn)
  var [ih, id, ch, np, ma, me] = terms
  if is_turned_over(ch) { (ch, id) = (half_turn - ch, id + half_turn) }
  if is_turned_over(np) {
    (np, ih, id) = (half_turn - np, ih + half_turn, id + half_turn)
  }

  if is_turned_over(me) {
    (me, ih, ma) = (half_turn - me, ih + half_turn, ma + half_turn)
  }

  [wrapped(ih), wrapped(id), wrapped(ch), wrapped(np), wrapped(ma), wrapped(me)]
}

fn is_turned_over(tilt: F64) -> Bool { wrapped(tilt).abs() > F64(angle.quarter_turn) }

fn wrapped(term: F64) -> F64 { term - (term / F64(angle.turn)).round() * F64(angle.turn) }

// A sighting above the horizon, corrected for refraction and ready to be fitted.
pub type Observation {
  hour_axis: F64,  // What the mount's two axes read, in radians.
  declination_axis: F64,
  // Turns the refracted star to x, with y to its east and z to its north.
  to_star_frame: Quat<F64>,
}

pub fn Observation.new(sighting: Sighting) -> Observation {
  proved require not sighting.is_below_horizon()

  star = sighting.site.refracted(sighting.star, sighting.air)
  hour_angle = angle.radians(sighting.mount.hour_angle)
  declination = angle.radians(sighting.mount.declination)
  half_turn = angle.radians(angle.half_turn)
  (hour_axis, declination_axis) = match sighting.pier {
    :east => (hour_angle, declination)
    :west => (hour_angle + half_turn, half_turn - declination)
  }

  to_star_frame = Quat.from_euler(:yzx, sky.latitude_of(star), -sky.longitude_of(star), 0.0)
  Observation { hour_axis, declination_axis, to_star_frame }
}

// Returns where a mount with these terms points, in the star's frame. It follows the mount's parts
// from the tube to the ground by exact rotations, so it holds at the pole and for large errors.
fn Observation.pointing<T: Elementary>(self, terms: [T; term_count]) -> Vec3<T> {
  var radians = copy terms
  for edit term in radians { term = term * angle.radians(1) }
  [ih, id, ch, np, ma, me] = radians
  optical_axis = vec3(ch.cos(), -ch.sin(), T(0.0))
  axes = Quat.from_euler(:zxy, -(ih + @hour_axis), np, -(id + @declination_axis))
  polar_axis = Quat.from_euler(:xyz, -ma, -me, T(0.0))
  [x, y, z, w] = @to_star_frame.parts
  to_star_frame = Quat { parts: [T(x), T(y), T(z), T(w)] }
  to_star_frame.rotate(polar_axis.rotate(axes.rotate(optical_axis)))
}

// Returns the chord from the star to where the model points, scaled to arcseconds. For a small
// miss, y is how far east it is and z how far north. Unlike two angles, a chord is smooth however
// wild the miss, so with dual numbers it always gives usable rows of the Jacobian.
pub fn Observation.miss<T: Elementary>(self, terms: [T; term_count]) -> Vec3<T> {
  (@pointing(terms) - vec3(T(1.0), T(0.0), T(0.0))).scale(T(angle.arcseconds(1.0)))
}

// Returns the terms that would put this star dead center by index errors alone. There are two
// answers, since a large index error leaves the tube on either side of the pier, whichever the
// mount reports.
pub fn Observation.syncs(self) -> [Terms; 2] {
  star = @to_star_frame.inverse().rotate(vec3(1.0, 0.0, 0.0))
  (hour_angle, declination) = (-sky.longitude_of(star), sky.latitude_of(star))
  half_turn = angle.radians(angle.half_turn)
  [@sync_to(hour_angle, declination), @sync_to(hour_angle + half_turn, half_turn - declination)]
}

fn Observation.sync_to(self, hour_axis: F64, declination_axis: F64) -> Terms {
  var terms = perfect_mount
  terms[Int(Term.hour_angle_index)] = angle.arcseconds(hour_axis - @hour_axis)
  terms[Int(Term.declination_index)] = angle.arcseconds(declination_axis - @declination_axis)
  terms
}

// Returns the angle from the star to where the model points, in arcseconds.
pub fn Observation.separation(self, terms: Terms) -> F64 {
  angle.arcseconds(space.angle_between(@pointing(terms), vec3(1.0, 0.0, 0.0)))
}

// How far from the star the model points, on the sky and in whole arcseconds.
pub data Residual { east: angle.Difference, north: angle.Difference, total: angle.Difference }

pub fn Observation.residual(self, terms: Terms) -> Residual {
  pointing = @pointing(terms)
  Residual {
    east: angle.from_radians(sky.longitude_of(pointing)),
    north: angle.from_radians(sky.latitude_of(pointing)),
    total: angle.nearest(@separation(terms)),
  }
}

// In arcseconds. Without it, floating-point error would lose a star that's only just in reach.
const reach_tolerance = 0.001

// Returns the readings on this side of the pier at which a mount with these terms points at a star,
// each rounded to whole arcseconds. Any that ID takes over the pole come last.
pub fn readings_for(star: Vec3<F64>, pier: PierSide, terms: Terms) -> List<LocalPosition> {
  var [ih, id, ch, np, ma, me] = terms
  if pier == :west { (id, ch, np) = (-id, -ch, -np) }
  (ch, np, ma, me) = (as_radians(ch), as_radians(np), as_radians(ma), as_radians(me))

  // The declination has to put the tube as far from the mount's own pole as the star is, and then
  // the hour angle turns it onto the star. The ends of the declination's range are tried too, since
  // an answer that's right at one may be worked out as just past it.
  goal = Quat.from_euler(:xyz, -ma, -me, 0.0).inverse().rotate(star)
  axis = angle.arcseconds(declination_axis_toward(goal, ch, np))
  end = F64(angle.quarter_turn)
  declinations = [wrapped(axis - id), wrapped(F64(angle.half_turn) - axis - id), end, -end]

  var readings = List<LocalPosition>()
  for declination in declinations.sorted_by(declination => is_turned_over(declination + id)) {
    axes = Quat.from_euler(:zxy, 0.0, np, -as_radians(declination + id))
    tube = axes.rotate(vec3(ch.cos(), -ch.sin(), 0.0))
    gap = angle.arcseconds(sky.latitude_of(tube) - sky.latitude_of(goal))
    if declination.abs() > end or gap.abs() > reach_tolerance { continue }
    hour_angle = angle.arcseconds(sky.longitude_of(tube) - sky.longitude_of(goal)) - ih
    readings.push(LocalPosition {
      hour_angle: angle.nearest(hour_angle),
      declination: angle.nearest(declination),
    })
  }

  readings
}

fn as_radians(arcseconds: F64) -> F64 { arcseconds * angle.radians(1) }

// Returns the angle of the declination axis, within a quarter turn, that brings the tube nearest to
// the goal's latitude. All are in radians. An arcsine would be shorter, but is coarse near the
// pole.
fn declination_axis_toward(goal: Vec3<F64>, ch: F64, np: F64) -> F64 {
  // The sine and the cosine are both scaled by cos CH cos NP, which may be zero or negative.
  sine = goal.z + ch.sin() * np.sin()
  cosine_squared =
    (goal.x.hypot(goal.y) * np.cos()).powi(2) - (goal.z * np.sin() + ch.sin()).powi(2)
  axis = sine.atan2(max(cosine_squared, 0.0).sqrt())
  if ch.cos() * np.cos() < 0.0 { -axis } else { axis }
}
