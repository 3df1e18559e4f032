import ./input_csv
import ./model { Terms }

// From the north pole, a star's altitude is its declination.
fn answer_rows(rows: [Text], terms: Terms) -> List<Text> {
  header = "time,latitude,longitude,pressure,star,star_ra,star_dec,mount_ra,mount_dec,pier"
  cells = rows.map(row => "2027-01-07T21:00:00Z,90,0,0,{row}").join("\n")
  targets = input_csv.parse_targets("{header}\n{cells}")
  text(targets.map(target => aim.answer(target, terms))).lines().map(line => "{line}")
}

test "each answer has a row, and only an aimed one has a position" {
  rows: List<Text> = ["Up,360,0.1,0,0.2,west", "Down,0,-0.02,0,0,", "Pole,0,89.95,,,east"]
  expect answer_rows(rows, [1.0, -360.0, 0.0, 0.0, 0.0, 0.0]) == [
    "line,star,altitude,pier,mount_ra,mount_dec,miss,verdict",
    "2,Up,0.1,west,00:00:00.07,+00:00:00,720,aimed",
    "3,Down,-0.0,east,,,,below the horizon",
    "4,Pole,90.0,east,,,,out of reach",
  ]
}

test "a target's name is as in the report, and is only quoted where CSV needs it" {
  (written, shown) = each(
    (`" M42 "`, "M42"),
    ("=α Cen; #1", "=α Cen; #1"),
    (`"M31, core"`, `"M31, core"`),
    (`"The ""Pup"""`, `"The ""Pup"""`),
    ("\"R\u{1b}[2J\nB\u{200e}\"", "R\u{fffd}[2J\u{fffd}B"),
  )
  expect answer_rows(["{written},15,45,,,"], model.perfect_mount)[1]
    == "2,{shown},45.0,east,01:00:00.00,+45:00:00,,aimed"
}
