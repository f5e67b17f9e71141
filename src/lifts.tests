test "a line gives the crane, the load and the time" {
  expect Lift.parse("Tower 1,2500,1970-01-01T00:01:00Z")
    == Lift { crane: "Tower 1", load_kg: 2500, at: Moment.from_seconds(60) }
}

test "a lift is shown in UTC, without the spaces around its fields" {
  expect Lift.parse(" Kran Süd , 0 , 2027-01-06T09:30:00+01:00 ").line()
    == "Kran Süd,0,2027-01-06T08:30:00.000Z"
}

test "any number of byte-order marks and spaces is dropped from a line's start" {
  start = each("", "\u{feff}", " \t\u{feff}\r").repeat(each(1, 100_000))
  rest = each("", "A \u{feff}", "\u{fefe}A")
  expect trim_line_start("{start}{rest}") == rest.bytes
}

test "a time is kept to the microsecond, however early or late it is" {
  at = each(
    "2027-01-06T08:30:00.123456",
    "1969-12-31T23:59:59.000001",
    "9999-12-31T23:59:59.999999",
  )
  expect Lift.parse("T1,5,{at}{each("", "789")}Z").line() == "T1,5,{at}Z"
}

test "each mistake in a line is named" {
  expect Lift.parse([0xff]) fails :not_utf8
  expect Lift.parse(each("", "T1,5", "T1,2,500,2027-01-06T08:30:00Z")) fails :wrong_fields
  expect Lift.parse("{each("", " ", "T\t1", "T\u{1b}[2J")},5,2027-01-06T08:30:00Z") fails :bad_crane
}

test "a load is a whole number that isn't negative" {
  load = each("", "-5", "2.5", "5kg", "18446744073709551616")
  expect Lift.parse("T1,{load},2027-01-06T08:30:00Z") fails :bad_load
}

test "a time has to exist, and say which zone it's in" {
  at = each("", "noon", "2027-02-30T08:30:00Z", "2027-01-06T08:30:00")
  expect Lift.parse("T1,5,{at}") fails :bad_time
}

test "a zone that has lost its minutes is refused" {
  expect Lift.parse("T1,5,2027-01-06T14:00:00+05:30").line() == "T1,5,2027-01-06T08:30:00.000Z"
  expect Lift.parse("T1,5,2027-01-06T14:00:00+05") fails :bad_time
}

test "a lift that was read shows as a line that reads the same" (
  crane: Text,
  load_kg: u64,
  seconds: u32,
) {
  line = "{crane},{load_kg},{Moment.from_seconds(seconds)}"
  lift = Lift.parse(line) catch e {
    expect e is :wrong_fields | :bad_crane
      or (e is :bad_number and crane.has(',') and crane.has('#'))
    return
  }

  expect lift.load_kg == load_kg and lift.at.seconds() == seconds
  expect Lift.parse(lift.line()) == lift
}

test "a line that's cut short is never taken for a different lift" (load_kg: u64, minutes: u8) {
  (hh, mm) = (Int(minutes / 60).zero_pad(2), Int(minutes % 60).zero_pad(2))
  zone = each("Z", "+{hh}:{mm}", "-{hh}:{mm}", "+{hh}{mm}", "-{hh}{mm}")
  line = "Tower 1,{each("", "#42,")}{load_kg},2027-01-06T08:30:00{each("", ".25")}{zone} "
  whole = Lift.parse(line)
  for size in 0..line.size {
    cut = Lift.parse(line.bytes[..size]) catch _ { continue }
    expect cut == whole
  }
}

test "a number is shown without its leading zeros or the spaces around it" (number: u64) {
  lift = Lift.parse("T1, #{each("", "0", "0".repeat(30))}{number} ,5,2027-01-06T08:30:00Z")
  expect lift.number == number and lift.line() == "T1,#{number},5,2027-01-06T08:30:00.000Z"
  expect Lift.parse(lift.line()) == lift
}

test "a number is only digits, straight after the #, and fits in 64 bits" {
  number = each("#", "#+3", "#-0", "# 3", "##3", "#3a", "#1_0", "#٣", "#18446744073709551616")
  expect Lift.parse("T1,{number},5,2027-01-06T08:30:00Z") fails :bad_number
}

test "only the second of four fields is a number" {
  expect Lift.parse("#3,5,2027-01-06T08:30:00Z") is Lift { crane: "#3", number: none, .. }
  expect Lift.parse("T1,#3,2027-01-06T08:30:00Z") fails :bad_load
  expect Lift.parse("T1,{each("5,#3", "#3,#4,5")},2027-01-06T08:30:00Z") fails :wrong_fields
}
