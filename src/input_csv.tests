import ./input { problem }
import ./made_up

pub const header = "time,latitude,longitude,star_ra,star_dec,mount_ra,mount_dec"

// Sidereal time at Greenwich was then 463,456 arcseconds.
pub const row = "1987-04-10T19:21:00Z,51.5,0,359.9,20,0.1,20.5"
const row_site = Site { latitude: made_up.northern_latitude, longitude: 0 }

test "a row with just the required columns" {
  [sighting] = parse_sightings("{header}\n{row}\n") else panic("there's one row")
  expect sighting == Sighting {
    line: 2,
    name: "",
    site: row_site,
    air: Air { pressure: 1010.0, temperature: 10.0 },
    right_ascension: 1_295_640,
    star: LocalPosition { hour_angle: 463_816, declination: 72_000 },
    mount: LocalPosition { hour_angle: 463_096, declination: 73_800 },
    pier: :east,
  }
}

test "optional columns, spaces, capitals, blank lines and a spreadsheet's line endings" {
  text =
    "\u{feff}Star, Pier ,pressure,temperature,{header}\r\n\r\nVega, West,800,-5,{row}\r\n,,,,{row}"
  [full, blank] = parse_sightings(text) else panic("there are two rows")
  expect full.line == 3 and full.name == "Vega" and full.pier == :west
  expect full.air == Air { pressure: 800.0, temperature: -5.0 }
  expect blank.pier == :east and blank.air == Air {}
}

test "colons mean hours in a right ascension, and a time may have any zone" {
  other = "1987-04-10T21:21:00+02:00,51:30,0,23:59:36,+20:00:00,00:00:24,20:30"
  expect parse_sightings("{header}\n{other}") == parse_sightings("{header}\n{row}")
}

test "a longitude that ends in half an arcsecond is rounded as its first row has it" {
  (west, east) = (row.replace(",0,", ",-2.58875,"), row.replace(",0,", ",357.41125,"))
  expect parse_sightings("{header}\n{west}\n{east}").map(it => it.site.longitude) == [-9320, -9320]
  expect parse_sightings("{header}\n{east}\n{west}").map(it => it.site.longitude)
    == [1_286_681, 1_286_681]
}

test "a wrong header is refused" {
  expect problem(parse_sightings, "") == "the header has no time column"
  expect problem(parse_sightings, header.replace(",mount_dec", ""))
    == "the header has no mount_dec column"
  expect problem(parse_sightings, "{header},peir")
    .starts_with(`the column "peir" isn't one of time, latitude,`)
  expect problem(parse_sightings, "{header},Time") != "no problem"
}

test "a wrong cell is refused, with its line and column" {
  expect problem(parse_sightings, "{header}\n{row}\n{row.replace("51.5", "90.1")}")
    == `line 3: latitude is "90.1", but has to be degrees or D:M:S, from -90 to 90`
  expect problem(parse_sightings, "{header}\n{row.replace("Z", "")}").starts_with("line 2: time is")
  expect problem(parse_sightings, "{header}\n{row.replace("359.9", "-1")}")
    .starts_with("line 2: star_ra is")
  expect problem(parse_sightings, "{header}\n{row.replace("20.5", "")}")
    .starts_with("line 2: mount_dec is")
  expect problem(parse_sightings, "{header},pier\n{row},north").starts_with("line 2: pier is")
  expect problem(parse_sightings, "{header},pressure\n{row},101325")
    .starts_with("line 2: pressure is")
  expect problem(parse_sightings, "{header},temperature\n{row},-273")
    .starts_with("line 2: temperature is")
  expect problem(parse_sightings, "{header}\n{row},1").contains("line 2")
}

test "a sighting's side can't be auto" {
  expect problem(parse_sightings, "{header},pier\n{row},auto")
    == `line 2: pier is "auto", but has to be east or west`
}

const target_header = "time,latitude,longitude,star_ra,star_dec"
const target_row = "1987-04-10T19:21:00Z,51.5,0,359.9,20"

test "a target's reading may be left out, blank or filled in" {
  target = Target {
    line: 2,
    name: "",
    site: row_site,
    air: Air {},
    sidereal_time: 463_456,
    star: Position { right_ascension: 1_295_640, declination: 72_000 },
    reading: none,
    pier: :east,
  }

  expect parse_targets("{target_header}\n{target_row}") == [target]
  expect parse_targets("{header}\n{target_row}, ,") == [target]
  expect parse_targets("{target_header},mount_ra\n{target_row},") == [target]
  expect parse_targets("{header}\n{row}")
    == [Target { ..target, reading: Position { right_ascension: 360, declination: 73_800 } }]
}

test "auto is west just if the star's hour angle is negative" (hour_angle: angle.Difference) {
  right_ascension = F64((463_456 - hour_angle).floor_mod(angle.turn)) / 3600.0
  cells = target_row.replace("359.9", right_ascension.to_fixed(6))
  targets = parse_targets("{target_header},pier\n{cells},auto\n{cells}, Auto\n{cells},")
  side: PierSide = if hour_angle < 0 { :west } else { :east }
  expect targets.map(target => target.pier) == [side, side, :east]
}

test "half a reading is refused, and so is a reading with auto" {
  expect problem(parse_targets, "{header}\n{target_row},0.1,")
    .starts_with(`line 2: mount_dec is ""`)
  expect problem(parse_targets, "{header}\n{target_row},,20.5")
    .starts_with(`line 2: mount_ra is ""`)
  expect problem(parse_targets, "{target_header},mount_ra\n{target_row},0.1")
    .starts_with(`line 2: mount_dec is ""`)
  expect problem(parse_targets, "{header},pier\n{row},auto")
    == `line 2: pier is "auto", but has to be east or west when there's a reading`
}

test "targets are refused for a wrong header or cell, but not for having no rows" {
  expect parse_targets(target_header) == []
  expect problem(parse_targets, "") == "the header has no time column"
  expect problem(parse_targets, header.replace(",star_dec", ""))
    == "the header has no star_dec column"
  expect problem(parse_targets, "{target_header},peir")
    .starts_with(`the column "peir" isn't one of`)
  expect problem(parse_targets, "{target_header},pier\n{target_row},north")
    == `line 2: pier is "north", but has to be east, west or auto`
  expect problem(parse_targets, "{target_header}\n{target_row},1").contains("line 2")
}

test "a JNow or blank equinox changes nothing" {
  cell = each("JNow", "jnow", " JNOW ", "", " ")
  expect parse_sightings("{header},Equinox\n{row},{cell}") == parse_sightings("{header}\n{row}")
  expect parse_targets("{header},equinox\n{row},{cell}") == parse_targets("{header}\n{row}")
}

test "any other equinox is refused, with its line and column" {
  cell = each("2000", "B1950", "J2000.0", "J 2000", "now")
  text = "{header},equinox\n{row},J2000\n{row},{cell}"
  message = "line 3: equinox is \"{cell}\", but has to be J2000 or JNow"
  expect problem(parse_sightings, text) == message and problem(parse_targets, text) == message
}

type Year = Int where 0 <= it <= 9999

fn cells_of(star: Position) -> Text {
  "{angle.in_hours(star.right_ascension)},{angle.in_degrees(star.declination)}"
}

test "a J2000 row is read as if its position of date had been written" (
  stars: List<(Position, Year)>,
) {
  var j2000 = "{header},pier,equinox", of_date = "{header},pier"
  for (star, year) in stars {
    at = "{year.zero_pad(4)}-04-10T19:21:00+02:00"
    precessed = sky.precessed(star, time.parse(at) else panic("that's a time"))
    j2000.add(
      "\n{at},51.5,0,{cells_of(star)},0.1,20.5,west,{if year % 2 == 0 { "J" } else { "j" }}2000"
    )
    of_date.add("\n{at},51.5,0,{cells_of(precessed)},0.1,20.5,west")
  }

  expect parse_sightings(j2000).map(it => Sighting { ..it, j2000: none })
    == parse_sightings(of_date)
  expect parse_targets(j2000) == parse_targets(of_date)

  without_reading = ",,,auto"
  expect parse_targets(j2000.replace(",0.1,20.5,west", without_reading))
    == parse_targets(of_date.replace(",0.1,20.5,west", without_reading))
}
