fn read(text: Str) -> Text {
  Date { moment, precision, .. } = read_date(text) else return "refused"
  "{time.format(moment).replace(".000", "")} to the {precision.name}"
}

test "sizes are whole bytes" {
  expect read_size("0") == 0 and read_size("1,204,000") == 1_204_000
  expect read_size(each("", "-1", "1.2K", "1,5", "12 KB", "99999999999999999999")) is none
}

test "dates are read as exactly as they're written" {
  expect read("2026-03-04") == "2026-03-04T00:00:00Z to the day"
  expect read("2026/03/04 9:05") == "2026-03-04T09:05:00Z to the minute"
  expect read("2026-03-04+09:05:07.9990000000") == "2026-03-04T09:05:07Z to the second"
}

test "an offset is taken off" {
  expect read("2026-03-04T09:05:07Z") == "2026-03-04T09:05:07Z to the second"
  expect read("2026-03-04 01:00:00 +0530") == "2026-03-03T19:30:00Z to the second"
  expect read("2026-03-04T23:00-02:00") == "2026-03-05T01:00:00Z to the minute"
}

test "a date that's ambiguous or impossible is refused" {
  expect read(each("", "03/04/2026", "2026-02-30", "2026-03-04 25:00")) == "refused"
  expect read(each("2026-03-04 9:05 PM", "2026-03-04é", "2026-03-04 9:05.txt")) == "refused"
}

test "an offset can't push a date off the calendar" {
  expect read("9999-12-31 23:59 -1200") == "9999-12-31T23:59:59.999Z to the minute"
}

test "a date has a time zone only if one is written" {
  expect read_date("2026-03-04 09:05" + each("Z", " UTC", "+00:00", " -0500"))?.has_zone == true
  expect read_date("2026-03-04" + each("", " 09:05", "+09:05:07.5"))?.has_zone == false
}
