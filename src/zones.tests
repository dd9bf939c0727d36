// New York's rules, which changed in 2007, under the name that Outlook gives them.
const eastern = """
  BEGIN:VTIMEZONE
  TZID:Eastern\\, US
  BEGIN:STANDARD
  DTSTART:19671029T020000
  RRULE:FREQ=YEARLY;BYMONTH=10;BYDAY=-1SU;UNTIL=20061029T060000Z
  TZOFFSETFROM:-0400
  TZOFFSETTO:-0500
  END:STANDARD
  BEGIN:DAYLIGHT
  DTSTART:20050403T020000
  RDATE:20060402T020000
  TZOFFSETFROM:-0500
  TZOFFSETTO:-0400
  END:DAYLIGHT
  BEGIN:DAYLIGHT
  DTSTART:20070311T020000
  RRULE:FREQ=YEARLY;BYMONTH=3;BYDAY=2SU
  TZOFFSETFROM:-0500
  TZOFFSETTO:-0400
  END:DAYLIGHT
  BEGIN:STANDARD
  DTSTART:20071104T020000
  RRULE:FREQ=YEARLY;BYMONTH=11;BYDAY=1SU
  TZOFFSETFROM:-0400
  TZOFFSETTO:-0500
  END:STANDARD
  END:VTIMEZONE
  """

fn zones_with(definition: Str) -> Zones {
  event = "BEGIN:VEVENT\nA;TZID=\"Eastern, US\":\nB;TZID=America/New_York:\nEND:VEVENT"
  Zones.of(ical.parse("BEGIN:VCALENDAR\n{definition}\n{event}\nEND:VCALENDAR"))
}

fn at(text: Str, name: Str = "Eastern, US") -> LocalTime {
  times.parse(text, name) else panic("a time")
}

test "a calendar's own zone agrees with IANA's, hour by hour" {
  zones = zones_with(eastern)
  for wall in at("20050101").wall..at("20090101").wall by 3600 {
    expect zones.instant(LocalTime { wall, clock: :zoned("Eastern, US") })
      == zones.instant(LocalTime { wall, clock: :zoned("America/New_York") })
  }
}

test "a time that's skipped or repeated has the earlier offset" {
  zones = zones_with(eastern)
  expect zones.instant(at("20270314T023000")) == at("20270314T073000Z").wall
  expect zones.instant(at("20271107T013000")) == at("20271107T053000Z").wall

  clock = Clock.zoned("Eastern, US")
  expect zones.local(at("20271107T053000Z").wall, clock) == at("20271107T013000")
  expect zones.local(at("20271107T063000Z").wall, clock) is none
  expect zones.local(1 << 60, clock) is none
}

test "an unknown or broken zone is refused" {
  property = Property { name: "DTSTART", parameters: [ical.parameter("TZID", "Mars")], value: "" }
  expect zones_with("").read(property, "20270101T090000") fails Problem {
    message: "DTSTART is in the unknown time zone \"Mars\"",
    ..,
  }

  expect zones_with(eastern.replace("-0400", "4")) fails Problem { line: 7, .. }
  expect zones_with(eastern.replace("YEARLY;BYMONTH=3;BYDAY=2SU", "SECONDLY")) fails Problem {
    line: 18,
    ..,
  }
}

test "before a zone's first change, it has the offset that the change is from" {
  expect zones_with(eastern).instant(at("19600101T080000")) == at("19600101T120000Z").wall
}

test "only a STANDARD or a DAYLIGHT defines a zone" {
  expect zones_with(
    "BEGIN:VTIMEZONE\nTZID:Eastern, US\nBEGIN:X-NOTE\nEND:X-NOTE\nEND:VTIMEZONE"
  ) fails Problem { message: "VTIMEZONE has no STANDARD or DAYLIGHT", .. }
}

test "a zone may be defined twice only if the two agree" {
  reordered = eastern
    .replace("TZOFFSETFROM:-0400\nTZOFFSETTO:-0500", "TZOFFSETTO:-0500\nTZOFFSETFROM:-0400")
    .replace("END:VTIMEZONE", "LAST-MODIFIED:20260101T000000Z\nEND:VTIMEZONE")
  expect zones_with("{eastern}\n{reordered}").instant(at("20270101T090000"))
    == at("20270101T140000Z").wall

  (from, to) =
    each(("-0400", "-0300"), ("2SU", "3SU"), ("20060402", "20060409"), ("20070311", "20080309"))
  var both: List<Text> = [eastern, eastern.replace(from, to)]
  if each(false, true) { both.reverse() }
  expect zones_with(both.join("\n")) fails Problem {
    message: "this time zone has the same TZID as the one on line 2, but other rules",
    ..,
  }

  // It doesn't matter if no event uses it.
  _ = zones_with(both.join("\n").replace("Eastern", "Western"))
}

test "a time that's marked as a date is refused just when it could be one" {
  mark = each("DATE", "date", "DATE-TIME")
  time_part = each("", "T000000", "T000000Z", "T090000", "T090000Z")
  property = Property { name: "EXDATE", parameters: [ical.parameter("VALUE", mark)], value: "" }
  text = "20270111{time_part}"
  if mark.size == 4 and time_part.starts_with("T000000") {
    expect zones_with("").read(property, text) fails Problem { .. }
  } else {
    expect zones_with("").read(property, text) == times.parse(text)
  }
}
