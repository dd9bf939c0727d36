import ./samples

// Reads an event's times and writes them again.
fn rewritten(lines: Str, is_series: Bool = false) -> Text {
  calendar = samples.parsed([lines])
  zones = Zones.of(calendar)
  slot = read(calendar.children[0], zones) catch problem { return problem.message }
  slot.properties(is_series, zones).map(property => property.content()).join(" ")
}

const berlin = "TZID=Europe/Berlin"

test "a start and an end come back as they were" {
  lines = each(
    "DTSTART:20270101T090000",
    "DTSTART:20270101T090000Z DTEND:20270101T093000Z",
    "DTSTART;VALUE=DATE:20270101 DTEND;VALUE=DATE:20270104",
    "DTSTART;TZID=Europe/Berlin:20270101T090000 DTEND;TZID=Asia/Tokyo:20270102T060000",
    "DTSTART;TZID=Europe/Berlin:20270327T090000 DURATION:P1DT0H0M0S",
  )
  expect rewritten(lines, each(false, true)) == lines
}

test "a length becomes an end, and a date lasts a day" {
  expect rewritten("DTSTART:20270101T230000 DURATION:P1DT2H")
    == "DTSTART:20270101T230000 DTEND:20270103T010000"
  expect rewritten("DTSTART:20270101{each("", " DTEND:20270101", " DURATION:PT24H")}")
    == "DTSTART;VALUE=DATE:20270101 DTEND;VALUE=DATE:20270102"
}

test "a length is written where an end could be misread" {
  night = "DTSTART;{berlin}:20270327T220000"
  expect rewritten("{night} DURATION:PT8H") == "{night} DTEND;{berlin}:20270328T070000"
  expect rewritten("{night} DURATION:PT8H", is_series: true) == "{night} DURATION:PT8H0M0S"

  repeated_hour = "DTSTART;{berlin}:20271031T020000 DURATION:PT1H0M0S"
  expect rewritten(repeated_hour) == repeated_hour
}

test "times that make no sense are refused" {
  start = "DTSTART:20270101T090000"
  expect rewritten("SUMMARY:x") == "VEVENT has no DTSTART"
  expect rewritten("{start} {start}") == "DTSTART appears twice"
  expect rewritten("{start} DTEND:20270101T080000") == "DTEND is before the start"
  expect rewritten("{start} DTEND:{each("20270102", "20270101T100000Z")}")
    == "DTEND isn't the same kind of time as the start"
  expect rewritten("{start} DTEND:20270101T100000 DURATION:PT1H")
    == "DTEND and DURATION can't both be given"
  expect rewritten("{start} DURATION:1h") == "DURATION isn't a length such as PT1H"
  expect rewritten("DTSTART:20270101 DURATION:PT1H")
    == "DURATION of an all-day event isn't in whole days"
}

test "an end with no zone is on the start's clock" {
  start = "DTSTART;{berlin}:20270101T090000"
  expect rewritten("{start} DTEND:20270101T100000") == "{start} DTEND;{berlin}:20270101T100000"
}
