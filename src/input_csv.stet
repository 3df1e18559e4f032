// Reads the astronomer's sightings, or the targets to aim at, from CSV.
import csv
import time
import ./angle { Angle, Latitude }
import ./input { InvalidInput }
import ./sightings { PierSide, Sighting, Target }
import ./sites { Longitudes }
import ./sky { Air, Celsius, Hectopascals, LocalPosition, Position, Site }

table Column  | is_required: Bool | expected: Str {
  time        | true              | "a time with its zone, such as 2027-01-06T21:30:00Z"
  latitude    | true              | "degrees or D:M:S, from -90 to 90"
  longitude   | true              | "degrees or D:M:S, from -360 to 360"
  star_ra     | true              | "degrees from 0 to 360, or H:M:S"
  star_dec    | true              | "degrees or D:M:S, from -90 to 90"
  mount_ra    | true              | "degrees from 0 to 360, or H:M:S"
  mount_dec   | true              | "degrees or D:M:S, from -90 to 90"
  star        | false             | "a name"
  pier        | false             | "east or west"
  pressure    | false             | "hectopascals, from 0 to 1200"
  temperature | false             | "degrees Celsius, from -100 to 100"
  equinox     | false             | "J2000 or JNow"
}

// How a row's star_ra and star_dec are written.
type Equinox = j2000 | jnow

pub fn parse_sightings(text: Str) -> List<Sighting> {
  var longitudes = Longitudes()
  read_rows(text, [], row => read_sighting(row, edit longitudes))
}

pub fn parse_targets(text: Str) -> List<Target> {
  read_rows(text, reading_columns, row => read_target(row))
}

const reading_columns: [Column; 2] = [:mount_ra, :mount_dec]

// Whether these bytes name every required column, even if they couldn't be read as sightings.
pub fn has_header(bytes: [u8]) -> Bool {
  lowered = bytes.lower_ascii()
  Column.all.all(column => not column.is_required or lowered.contains(column.name))
}

// The header needn't have the `excused` columns, though sightings require them.
fn read_rows<T: Owned>(
  text: Str,
  excused: [Column],
  read_row: fn(csv.Reader) -> T fails InvalidInput,
) -> List<T> {
  var rows = List<T>()
  {
    var reader = csv.named_reader(text, ',')
    reader.rename_columns(name => name.trim().lower_ascii())
    check_header(reader.names, excused)
    while reader.next() { rows.push(read_row(reader)) }
  } catch csv.ParseError(e) {
    fail InvalidInput { message: "{e}" }
  }

  rows
}

// An unknown column is refused, since a misspelled optional one would quietly change the model.
fn check_header(names: [Text], excused: [Column]) {
  required = Column.all.filter(column => column.is_required and not excused.has(column))
  if required.first_where(column => not names.has(column.name)) is some(missing) {
    fail InvalidInput { message: "the header has no {missing.name} column" }
  }

  if names.first_where(name => Column.from_name(name) is none) is some(unknown) {
    known = Column.all.map(column => column.name).join(", ")
    fail InvalidInput { message: "the column \"{unknown}\" isn't one of {known}" }
  }
}

// The cells that are read alike for a sighting and for a target.
data Common {
  line: Int,
  name: Text,
  moment: Moment,
  site: Site,
  air: Air,
  star: Position,
  j2000: Position?,
}

fn read_common(row: csv.Reader) -> Common {
  moment = read_time(row)
  site = read_site(row)
  air = read_air(row)
  (star, j2000) = read_star(row, moment)
  Common { line: row.line, name: cell_text(row, :star), moment, site, air, star, j2000 }
}

fn read_sighting(row: csv.Reader, edit longitudes: Longitudes) -> Sighting {
  // The star is for the row's own time, and the mount's reading is never precessed.
  claim if succeeds {
    (of_date, written) = read_star(row, read_time(row))
    now = result.site.sidereal_time(read_time(row))
    result.star == of_date.local(now)
      and result.right_ascension == of_date.right_ascension
      and result.j2000 == written
      and result.mount == read_position(row, :mount_ra, :mount_dec).local(now)
  }

  Common { line, name, moment, site: written_site, air, star, j2000 } = read_common(row)
  site = longitudes.as_first_read(written_site, read_cell(row, :longitude, angle.parse_exact))
  sidereal_time = site.sidereal_time(moment)
  Sighting {
    line,
    name,
    site,
    air,
    right_ascension: star.right_ascension,
    star: star.local(sidereal_time),
    mount: read_position(row, :mount_ra, :mount_dec).local(sidereal_time),
    pier: read_cell(row, :pier, parse_pier_side),
    j2000,
  }
}

fn read_target(row: csv.Reader) -> Target {
  // The same holds for a target.
  claim if succeeds { result.star == read_star(row, read_time(row)).0 }
  claim if succeeds and result.reading is some(reading) {
    reading == read_position(row, :mount_ra, :mount_dec)
  }

  Common { line, name, moment, site, air, star, .. } = read_common(row)
  sidereal_time = site.sidereal_time(moment)
  has_reading = reading_columns.any(column => not cell_text(row, column).is_empty())
  Target {
    line,
    name,
    site,
    air,
    sidereal_time,
    star,
    reading: if has_reading { read_position(row, :mount_ra, :mount_dec) } else { none },
    pier: read_target_side(row, star.local(sidereal_time), has_reading),
  }
}

fn read_target_side(row: csv.Reader, star: LocalPosition, has_reading: Bool) -> PierSide {
  cell = cell_text(row, :pier)
  if parse_pier_side(cell) is some(side) { return side }
  if has_reading {
    fail invalid_cell(row, :pier, "east or west when there's a reading")
  }

  if cell.lower_ascii() != "auto" { fail invalid_cell(row, :pier, "east, west or auto") }
  sightings.usual_side(star)
}

fn read_time(row: csv.Reader) -> Moment { read_cell(row, :time, cell => time.parse(cell)) }

fn read_site(row: csv.Reader) -> Site {
  Site {
    latitude: read_cell(row, :latitude, parse_latitude),
    longitude: read_cell(row, :longitude, cell => angle.parse(cell, :degrees)),
  }
}

// Returns the star's position of date, and its J2000 position if that's what was written.
fn read_star(row: csv.Reader, moment: Moment) -> (Position, Position?) {
  // Only J2000 is precessed, only JNow or a blank is left as it is, and anything else is refused.
  claim if succeeds {
    position = read_position(row, :star_ra, :star_dec)
    cell = cell_text(row, :equinox).lower_ascii()
    if cell == "j2000" {
      result.0 == sky.precessed(position, moment) and result.1 == position
    } else {
      (cell == "jnow" or cell.is_empty()) and result.0 == position and result.1 is none
    }
  }

  written = read_position(row, :star_ra, :star_dec)
  match read_cell(row, :equinox, parse_equinox) {
    :j2000 => (sky.precessed(written, moment), written)
    :jnow => (written, none)
  }
}

fn read_position(row: csv.Reader, right_ascension: Column, declination: Column) -> Position {
  Position {
    right_ascension: read_cell(row, right_ascension, parse_right_ascension),
    declination: read_cell(row, declination, parse_latitude),
  }
}

fn read_air(row: csv.Reader) -> Air {
  var air = Air {}
  if not cell_text(row, :pressure).is_empty() {
    air.pressure = read_cell(row, :pressure, cell => Hectopascals.of(try cell.to_float()))
  }

  if not cell_text(row, :temperature).is_empty() {
    air.temperature = read_cell(row, :temperature, cell => Celsius.of(try cell.to_float()))
  }

  air
}

// An optional column that's left out reads as blank.
fn cell_text(row: csv.Reader, column: Column) -> Str { (row.get(column.name) else "").trim() }

fn read_cell<T: Plain>(row: csv.Reader, column: Column, parse_cell: fn(Str) -> T?) -> T {
  parse_cell(cell_text(row, column)) else fail invalid_cell(row, column, column.expected)
}

fn invalid_cell(row: csv.Reader, column: Column, expected: Str) -> InvalidInput {
  cell = cell_text(row, column)
  InvalidInput { message: "line {row.line}: {column.name} is \"{cell}\", but has to be {expected}" }
}

fn parse_latitude(cell: Str) -> Latitude? { Latitude.of(try angle.parse(cell, :degrees)) }

fn parse_right_ascension(cell: Str) -> Angle? {
  right_ascension = try angle.parse(cell, :hours)
  if right_ascension >= 0 { right_ascension } else { none }
}

fn parse_pier_side(cell: Str) -> PierSide? {
  if cell.is_empty() { :east } else { PierSide.from_name(cell.lower_ascii()) }
}

fn parse_equinox(cell: Str) -> Equinox? {
  if cell.is_empty() { :jnow } else { Equinox.from_name(cell.lower_ascii()) }
}
