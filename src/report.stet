// Puts a fit into words: its report, or the reason that it was refused.
import unicode
import ./angle
import ./fit
import ./model { Term, Terms }
import ./model_file
import ./quality { Quality, rms_limit, uncertainty_limit }
import ./rounds { Entry, Outcome, TooFew, Verdict }
import ./sightings { PierSide }
import ./warnings

pub fn text(outcome: Outcome, figures: Quality) -> Text {
  // If sightings on a side of the pier were thrown out, the model rests on others from that side,
  // or else the report says that it doesn't.
  claim every entry in outcome.entries {
    if entry.verdict is :outlier(_) {
      side = entry.sighting.pier
      (any other in outcome.entries { other.verdict is :kept and other.sighting.pier == side })
        or result.contains(lost_side_warning(side))
    }
  }

  // If the mount flips, then at least half of the kept sightings are on the west just when their
  // stars are rising, or else the report says that the sides may be swapped.
  claim warnings.has_usual_sides(outcome.entries) or result.contains(swapped_warning)

  [
    summary(outcome, figures) + warning_paragraphs(outcome),
    term_table(outcome),
    residual_table(outcome),
  ].join("\n")
}

pub fn with_model_file(outcome: Outcome, figures: Quality) -> Text {
  claim result.starts_with(text(outcome, figures))

  "{text(outcome, figures)}\n{model_file.text(outcome.fit.terms)}"
}

fn summary(outcome: Outcome, figures: Quality) -> Text {
  kept = outcome.entries.count(entry => entry.is_kept())
  (before, after) = (figures.rms_without_model.to_fixed(1), figures.rms_with_model.to_fixed(1))
  counts = "Kept {kept} of {outcome.entries.size} sightings"
  "{counts}, in {outcome.rounds.with_noun("round", "rounds")}. Angles are in arcseconds.\n"
    + "RMS miss: {before} without the model, and {after} with it.\n"
    + if figures.is_poor() { "Warning: this fit is poor.\n" } else { "" }
}

// Each comes after a blank line.
fn warning_paragraphs(outcome: Outcome) -> Text {
  var all = unchecked_warning(outcome)
  for side in PierSide.all {
    if warnings.is_lost(outcome.entries, side) { all.add("\n{lost_side_warning(side)}\n") }
  }

  if warnings.may_be_swapped(outcome.entries) { all.add("\n{swapped_warning}\n") }
  all
}

fn unchecked_warning(outcome: Outcome) -> Text {
  var lines = ""
  for line in warnings.unchecked_lines(outcome) {
    lines.add("Warning: the other sightings can't check line {line}.\n")
  }

  if lines.is_empty() { return "" }
  "\n{lines}A wrong star there could spoil the model. Take more nearby, on that side of the pier.\n"
}

fn lost_side_warning(side: PierSide) -> Text {
  "Warning: every sighting on the {side.name} of the pier was thrown out. "
    + "Take more there before you load the model."
}

const swapped_warning =
  "Warning: east and west may be swapped. A star that's still rising usually has pier west."

fn term_table(outcome: Outcome) -> Text {
  unicode.format_table(term_rows(outcome.fit), [:left, :right, :right])
}

fn term_rows(fitted: fit.Fit) -> List<List<Text>> {
  // Below the heading, the report has the same names and values as the model file.
  claim result.size == 7
  claim every at, code in ["IH", "ID", "CH", "NP", "MA", "ME"] {
    result[at + 1].size == 4
      and result[at + 1][0] == code
      and result[at + 1][1] == angle.in_tenths(fitted.terms[at])
  }

  var rows: List<List<Text>> = [["Term", "Value", "Uncertainty", "Meaning"]]
  for term in Term.all {
    uncertainty = fitted.uncertainties[Int(term)].to_fixed(1)
    rows.push([term.code, model_file.term_value(fitted.terms, term), uncertainty, term.meaning])
  }

  rows
}

fn residual_table(outcome: Outcome) -> Text {
  var rows: List<List<Text>> = [["Line", "Star", "Altitude", "East", "North", "Total", "Verdict"]]
  for entry in outcome.entries { rows.push(residual_row(entry, outcome.fit.terms)) }
  unicode.format_table(rows, [:right, :left, :right, :right, :right, :right])
}

fn residual_row(entry: Entry, terms: Terms) -> List<Text> {
  altitude = angle.in_decimal_degrees(entry.sighting.altitude())
  var row: List<Text> = ["{entry.sighting.line}", entry.sighting.name, "{altitude}°"]
  if entry.observation() is some(observation) {
    residual = observation.residual(terms)
    row.append(["{residual.east}", "{residual.north}", "{residual.total}"])
  } else {
    row.append(["-", "-", "-"])
  }

  row.push(describe(entry.verdict))
  row
}

fn describe(verdict: Verdict) -> Text {
  match verdict {
    :kept => "kept"
    :below_horizon => "below the horizon"
    :repeat(line) => "repeats line {line}"
    :outlier(round) => "outlier in round {round}"
  }
}

// Says what became of the others, so that the astronomer knows which to take again.
pub fn too_few(refusal: TooFew) -> Text {
  kept = refusal.entries.count(entry => entry.is_kept())
  var message = "a fit needs {fit.min_sightings} sightings, and only {kept} can be used"
  for entry in refusal.entries {
    if not entry.is_kept() {
      message.add("\n  line {entry.sighting.line}: {describe(entry.verdict)}")
    }
  }

  message
}

// Says which figures make a fit poor, and what the astronomer can do about them.
pub fn poor(figures: Quality) -> Text {
  var message = "the fit is poor. Angles are in arcseconds."
  if figures.has_large_rms() {
    rms = against_limit(figures.rms_with_model, rms_limit)
    message.add("\n  The RMS miss with the model is {rms}.")
    message.add("\n  To mend that, check the pier sides, the units and the sign of the longitude.")
  }

  unsure = figures.unsure_terms()
  for term in unsure {
    uncertainty = against_limit(figures.uncertainties[Int(term)], uncertainty_limit)
    message.add("\n  The uncertainty of {term.code} is {uncertainty}.")
  }

  if not unsure.is_empty() {
    message.add("\n  To mend that, spread the stars over more of the sky.")
  }

  "{message}\nTo print or save it anyway, add --allow-poor."
}

fn against_limit(figure: F64, limit: F64) -> Text {
  "{figure.to_fixed(1)}, and the limit is {limit.to_fixed(1)}"
}
