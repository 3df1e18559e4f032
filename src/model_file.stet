// Writes the file that the mount's software loads, and reads it back, perhaps edited by hand.
import ./angle
import ./input { InvalidInput }
import ./model { Term, Terms }

const heading = "# Pointing model, in arcseconds. True position = mount reading + corrections."

pub fn text(terms: Terms) -> Text {
  // Each of the six terms is there once, under its own name.
  claim result
    == "{heading}\n"
      + "IH={angle.in_tenths(terms[0])}\n"
      + "ID={angle.in_tenths(terms[1])}\n"
      + "CH={angle.in_tenths(terms[2])}\n"
      + "NP={angle.in_tenths(terms[3])}\n"
      + "MA={angle.in_tenths(terms[4])}\n"
      + "ME={angle.in_tenths(terms[5])}\n"

  var file = "{heading}\n"
  for term in Term.all { file.add("{term.code}={term_value(terms, term)}\n") }
  file
}

pub fn term_value(terms: Terms, term: Term) -> Text { angle.in_tenths(terms[Int(term)]) }

// A stray byte does no harm in a comment, and anywhere else its line is refused.
pub fn from_bytes(bytes: [u8]) -> Terms { parse(bytes.utf8_lossy()) }

pub fn is_model(bytes: [u8]) -> Bool {
  _ = from_bytes(bytes) catch _ { return false }
  true
}

pub fn parse(contents: Str) -> Terms {
  var values = Map<Term, F64>()
  for at, line in contents.lines() {
    if line.is_blank() or line.trim().starts_with("#") { continue }
    (term, value) = parse_line(line, at + 1)
    if values.has(term) { fail invalid_line(at + 1, "{term.code} is given twice") }
    values[term] = value
  }

  var terms = model.perfect_mount
  for term in Term.all {
    terms[Int(term)] = values.get(term)
      else fail InvalidInput { message: "the model has no {term.code}" }
  }

  terms
}

fn parse_line(line: Str, line_number: Int) -> (Term, F64) {
  (before, some(after)) =
    line.cut('=') else fail invalid_line(line_number, "\"{line.trim()}\" isn't NAME=value")

  (name, written) = (before.trim(), after.trim())
  term = Term.all.first_where(term => term.code == name) else {
    known = Term.all.map(term => term.code).join(", ")
    fail invalid_line(line_number, "\"{name}\" isn't one of {known}")
  }

  limit = angle.half_turn
  if written.to_float() is some(value) and value.abs() <= F64(limit) { return (term, value) }
  fail invalid_line(
    line_number,
    "{name} is \"{written}\", but has to be a number from -{limit} to {limit}",
  )
}

fn invalid_line(line_number: Int, problem: Str) -> InvalidInput {
  InvalidInput { message: "line {line_number} of the model: {problem}" }
}
