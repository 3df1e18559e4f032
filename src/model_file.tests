import ./input { problem }
import ./made_up { Tenths }

const example: Str = embed "../examples/mount.model"

test "a term is rounded to a tenth, and is never a negative zero" {
  terms: Terms = [-0.04, 12.36, -12.34, 0.0, 0.0, 0.0]
  expect term_value(terms, :hour_angle_index) == "0.0"
  expect term_value(terms, :declination_index) == "12.4"
  expect term_value(terms, :collimation) == "-12.3"
}

test "a saved model reads back" (tenths: [Tenths; 6]) {
  terms = made_up.terms_of_tenths(tenths)
  expect parse(text(terms)) == terms
}

test "a model may be edited by hand" {
  edited = "\u{feff}# IH=1\r\n\r\nME = -1800\r\n \t\r\n  # A note.\nMA=\t+2900.7 \n  NP=-648000\n"
    + "CH=648000.0\nID=5.2e4\nIH=-.5"
  expect parse(edited) == [-0.5, 52_000.0, 648_000.0, -648_000.0, 2900.7, -1800.0]
}

test "a missing or repeated term is refused, by its name" {
  code = each(Term.all).code
  expect problem(parse, example.replace("{code}=", "# {code}=")) == "the model has no {code}"
  expect problem(parse, "{example}{code}=1") == "line 8 of the model: {code} is given twice"
}

test "a line that isn't a term's is refused, by its number" {
  name = each("TF", "ch", "", "C H")
  expect problem(parse, "{example}\n{name}=1")
    == "line 9 of the model: \"{name}\" isn't one of IH, ID, CH, NP, MA, ME"
  expect problem(parse, example.replace("CH=", "CH "))
    == `line 4 of the model: "CH 93.7" isn't NAME=value`
}

test "a value has to be a number within half a turn" {
  value = each("", "648000.1", "-648000.1", "1e999", "nan", "inf", "93,7", "1=2", "93.7 # new")
  expect problem(parse, example.replace("93.7", value))
    == "line 4 of the model: CH is \"{value}\", but has to be a number from -648000 to 648000"
}
