fn at(text: Str) -> Minute { Stamp.read(text)?.minute else panic("that's a time") }

test "a time is read in UTC, however it's written" {
  expect at("1970-01-02 00:01") == 1441
  expect at("2027-01-04T17:30:59-05:00") == at("2027-01-04 22:30")
  expect Stamp.read(each("", "22:30", "2027-02-30 10:00", "1969-12-31 23:59")) is none
}

test "a time reads back as it was written" (minute: Minute) {
  expect at("{Stamp { minute }}") == minute
}

test "times are shown briefly" {
  expect day(at("2027-01-04 23:59")) == "Jan 4"
  expect range(Span { from: at("2027-01-04 22:30"), to: at("2027-01-05 05:05") }) == "22:30–05:05"
}

test "a time of day is placed on the right side of midnight" {
  takeoff = at("2027-01-04 22:30")
  expect read_clock("22:30", takeoff) == takeoff
  expect read_clock(each("02:45", " 2:45 ", "0245"), takeoff) == at("2027-01-05 02:45")
  expect read_clock(each("", "2", "2:5", "24:00", "02:60", "-1:00", ":30", "éé"), takeoff) is none
}

test "seconds are dropped, with or without a zone" (minute: Minute, second: u8) {
  text = "{Stamp { minute }}:{(Int(second) % 60).zero_pad(2)}{each("", "Z")}"
  expect Stamp.read(text.replace(" ", each(" ", "T"))) == Stamp { minute }
}

test "a time whose seconds make no sense is refused" {
  expect Stamp.read("2027-01-04 23:10{each(":61", ":60", ":5", ":", ":59:00")}") is none
}
