// Writes where to send the mount for each target, as CSV.
import csv
import unicode
import ./aim
import ./angle

pub fn text(answers: [aim.Answer]) -> Text {
  var out = csv.Writer.for_programs(',', line_ending: :lf)
  out.write_row(["line", "star", "altitude", "pier", "mount_ra", "mount_dec", "miss", "verdict"])
  for answer in answers { out.write_row(answer_row(answer)) }
  out.take_text()
}

fn answer_row(answer: aim.Answer) -> List<Text> {
  // The side is the target's, and the position is the one that it was aimed at, or else blank.
  claim result.size == 8 and result[3] == answer.target.pier.name
  claim if answer.verdict is :aimed(at) {
    result[4] == angle.in_hours(at.right_ascension)
      and result[5] == angle.in_degrees(at.declination)
  } else {
    result[4] == "" and result[5] == ""
  }

  (right_ascension, declination, verdict): (Text, Text, Text) = match answer.verdict {
    :aimed(at) => (angle.in_hours(at.right_ascension), angle.in_degrees(at.declination), "aimed")
    :below_horizon => ("", "", "below the horizon")
    :out_of_reach => ("", "", "out of reach")
  }

  target = answer.target
  miss = if answer.miss is some(total) { "{total}" } else { "" }
  [
    "{target.line}",
    shown_name(target.name),
    angle.in_decimal_degrees(target.altitude()),
    target.pier.name,
    right_ascension,
    declination,
    miss,
    verdict,
  ]
}

// A table makes a name safe for a terminal, so going through one gives it just as the report has
// it.
fn shown_name(name: Str) -> Text { unicode.format_table([[name]], []).trim_suffix("\n") }
