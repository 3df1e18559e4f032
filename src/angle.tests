test "359.9 and 0.1 degrees are 0.2 degrees apart" {
  before = parse("359.9", :degrees) else panic("that's an angle")
  after = parse("0.1", :degrees) else panic("that's an angle")
  expect difference(after, before) == 720
  expect difference(before, after) == -720
}

test "half a turn is positive, whichever way it's taken" {
  expect difference(half_turn, 0) == half_turn
  expect difference(0, half_turn) == half_turn
  expect difference(half_turn + 1, 0) == 1 - half_turn
}

expect nearest(-0.4) == 0 and nearest(1_295_998.6) == -1

test "angles are read as degrees, or as sixtieths of their unit" {
  expect parse("88.75", each(Unit.all)) == 319_500
  expect parse("05:55:10.3", :hours) == 319_655
  expect parse("+07:24:25", :degrees) == 26_665
  expect parse("07:24.5", :degrees) == 26_670
  expect parse("-00:30:00", :degrees) == -1800
  expect parse("360", :degrees) == turn
}

test "what isn't an angle is refused" {
  text = each(
    "",
    "-",
    ".",
    "--1",
    "-+1",
    "1e2",
    "nan",
    "361",
    "1:60",
    "1:0:60",
    "1:-2",
    "1.5:30",
    "1:2.5:3",
    "1:",
    "1:2:3:4",
    "99999999999999999999999",
  )
  expect parse(text, :degrees) is none
  expect parse("24:00:01", :hours) is none
}

test "every angle reads back from its degrees, minutes and seconds" (angle: Angle) {
  size = angle.abs()
  sign = if angle < 0 { "-" } else { "" }
  expect parse("{sign}{size / 3600}:{size / 60 % 60}:{size % 60}", :degrees) == angle
}

test "a right ascension is written to a hundredth of a second, and under 24 hours" {
  expect in_hours(each(0, turn, -turn)) == "00:00:00.00"
  expect in_hours(1) == "00:00:00.07" and in_hours(2) == "00:00:00.13"
  expect in_hours(303_135) == "05:36:49.00"
  expect in_hours(each(turn - 1, -1)) == "23:59:59.93"
}

test "a declination is written with its sign, and zero is positive" {
  expect in_degrees(0) == "+00:00:00" and in_degrees(-1) == "-00:00:01"
  expect in_degrees(-19_028) == "-05:17:08" and in_degrees(quarter_turn) == "+90:00:00"
}

test "a position that's written reads back" (right_ascension: Angle, declination: Latitude) {
  expect parse(in_hours(right_ascension), :hours) == right_ascension.floor_mod(turn)
  expect parse(in_degrees(declination), :degrees) == declination
}
