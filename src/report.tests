test "a term is rounded to a tenth, and is never a negative zero" {
  terms: Terms = [-0.04, 12.36, -12.34, 0.0, 0.0, 0.0]
  expect term_value(terms, :hour_angle_index) == "0.0"
  expect term_value(terms, :declination_index) == "12.4"
  expect term_value(terms, :collimation) == "-12.3"
}
