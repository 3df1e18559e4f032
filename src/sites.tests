import ./input_csv
import ./rounds { Verdict }

// Returns the verdicts on a row at each of these longitudes. The star never sets.
fn verdicts_at(longitudes: [Text]) -> List<Verdict> {
  rows = longitudes.map(longitude => "\n2027-01-06T21:00:00Z,51.5,{longitude},10,80,10.1,80.1")
  text = "time,latitude,longitude,star_ra,star_dec,mount_ra,mount_dec{rows.join("")}"
  rounds.first_verdicts(input_csv.parse_sightings(text))
}

// Writes a longitude that's in eighths of an arcsecond, either as D:M:S or, if it can, as degrees.
fn written(eighths: Int, is_decimal: Bool) -> Text {
  if is_decimal and eighths % 9 == 0 { return (F64(eighths) / 28_800.0).to_fixed(7) }
  (size, sign) = (eighths.abs(), if eighths < 0 { "-" } else { "" })
  "{sign}{size / 28_800}:{size / 480 % 60}:{F64(size % 480) / 8.0}"
}

type Eighths = Int where 0 <= it <= 8 * angle.turn

test "longitudes that differ by whole turns are one site, however they're written" (
  drawn: Eighths,
  are_decimal: [Bool; 2],
) {
  // These steps give halves of an arcsecond too, and ones that are exact in decimal degrees.
  east = drawn - drawn % each(1, 4, 36)
  both = [written(east, are_decimal[0]), written(east - 8 * angle.turn, are_decimal[1])]
  expect verdicts_at(both) == [:kept, :repeat(2)]
  expect verdicts_at(both.reversed()) == [:kept, :repeat(2)]
}

test "longitudes are one site just if they round to the same meridian" {
  expect verdicts_at(["0", "360", "-360", "359.9999"])
    == [:kept, :repeat(2), :repeat(2), :repeat(2)]
  expect verdicts_at(["-180", "180", "-2.59", "357.41001"])
    == [:kept, :repeat(2), :kept, :repeat(4)]
  expect verdicts_at(["-2.59", "2.59", "177.41", "357.4103"]) == [:kept, :kept, :kept, :kept]
}
