import ./samples

fn series_of(events: [Text], dropped: [Text] = []) -> Series {
  calendar = samples.parsed(events)
  read(calendar.children, Zones.of(calendar), Set.of(dropped))
}

fn refusal(events: [Text], dropped: [Text] = []) -> Text {
  _ = series_of(events, dropped) catch problem { return problem.message }
  "accepted"
}

const daily = "DTSTART;TZID=Europe/Berlin:20270104T003000 RRULE:FREQ=DAILY"

test "events are grouped by UID, and each that has none stands alone" {
  groups = group(samples.parsed(["UID:a", "X:1", "UID:b", "UID:a", "X:1"]))
  expect groups.values().map(events => events.size) == [2, 1, 1, 1]
}

test "an edit finds its meeting however the time is written" {
  id = each(
    ";TZID=Europe/Berlin:20270105T003000",
    ":20270104T233000Z",
    ":20270105T003000",
    ";TZID=America/New_York:20270104T183000",
    ";VALUE=DATE:20270105",
  )
  series = series_of([daily, "RECURRENCE-ID{id} DTSTART:20270109T100000Z"])
  expect series.edits[0].original.start == times.parse("20270105T003000", "Europe/Berlin")
}

test "the newest version of an event wins, and an exact copy is harmless" {
  series = series_of([
    "{daily} SEQUENCE:10 DTSTAMP:20260101T000000Z",
    "{daily} SEQUENCE:10 DTSTAMP:20260201T000000Z LOCATION:Oak",
    "{daily} SEQUENCE:9 DTSTAMP:20260301T000000Z",
    "{daily} SEQUENCE:10 DTSTAMP:20260201T000000Z LOCATION:Oak",
  ])
  expect series.pattern is some(pattern) and pattern.event.required("LOCATION").value == "Oak"
  expect series.outdated == [2, 15]
}

test "what can't be read with certainty is refused" {
  expect refusal([daily, "{daily} LOCATION:Oak"]).ends_with("and neither is newer")
  expect refusal([daily, "{daily} SEQUENCE:x"]) == "SEQUENCE isn't a number"
  expect refusal(["{daily} EXRULE:FREQ=WEEKLY"]) == "EXRULE isn't supported"
  expect refusal(["{daily} EXDATE:tomorrow"])
    == "EXDATE has \"tomorrow\", which isn't a date or a time"
  expect refusal(["DTSTART:{each("20270104", "20270104T090000")} EXDATE:20270104T230000Z"])
    == "EXDATE has a time zone, but its series has none. Give one with --zone"
  expect refusal(["DTSTART:20270104 RRULE:FREQ=HOURLY"])
    == "RRULE repeats an all-day event within a day"
  expect refusal([daily, "RECURRENCE-ID;RANGE=THISANDPRIOR:20270105"])
    == "RECURRENCE-ID has a RANGE that isn't supported"
  expect refusal([daily, "RECURRENCE-ID;RANGE=THISANDFUTURE:20270105 {daily}"])
    == "RECURRENCE-ID with a RANGE and dates of its own isn't supported"
}

test "an EXRULE is refused on an edit too, and not copied to the new calendar" {
  id = "RECURRENCE-ID{each("", ";RANGE=THISANDFUTURE")}:20270105"
  expect refusal([daily, "{id} DTSTART:20270105 EXRULE:FREQ=WEEKLY"]) == "EXRULE isn't supported"
}

test "an edit of this and future meetings can't add or skip dates" {
  id = "RECURRENCE-ID;RANGE=THISANDFUTURE:20270105"
  expect refusal([daily, "{id} DTSTART:20270105 {each("RDATE", "EXDATE")}:20270106"])
    == "RECURRENCE-ID with a RANGE and dates of its own isn't supported"
}

test "an event is outdated only if none of it counts, and is then listed once" {
  wide = "RECURRENCE-ID{each(";RANGE=THISANDFUTURE:20270105T003000", ":20270105")} STATUS:CANCELLED"
  narrow = "RECURRENCE-ID:20270105T003000 STATUS:CANCELLED"
  expect series_of([wide, "{narrow} SEQUENCE:1", daily]).outdated.is_empty()
  expect series_of([wide, "{wide} SEQUENCE:1", daily]).outdated == [2]
  expect series_of([narrow, "{wide} SEQUENCE:1", daily]).outdated == [2]
}

// Ways to stamp an event, each with its kind of time and its hour, if it can be compared.
const stamps: List<(Text, (Clock, Int)?)> = [
  ("DTSTAMP:20270105T090000Z", (:utc, 9)),
  ("DTSTAMP:20270105T120000Z", (:utc, 12)),
  ("DTSTAMP:\t20270105T150000Z", (:utc, 15)),
  ("DTSTAMP:20270105T100000", (:floating, 10)),
  ("DTSTAMP:20270105T130000", (:floating, 13)),
  ("DTSTAMP;TZID=America/New_York:20270105T080000", none),
  ("DTSTAMP;TZID=America/New_York:20270105T110000", none),
  ("DTSTAMP:20270106", none),
  ("DTSTAMP:20270230T090000Z", none),
  ("DTSTAMP:2027-02-05T09:00:00Z", none),
  ("LAST-MODIFIED:20270105T090000Z", none),
]

test "DTSTAMP picks a version only if the stamps are all in UTC, or all have no zone" {
  (first, first_time) = each(stamps)
  (second, second_time) = each(stamps)
  id = each("UID:a", "RECURRENCE-ID:20270104", "RECURRENCE-ID;RANGE=THISANDFUTURE:20270104")
  event = "{id} DTSTART:20270104"
  events: List<Text> = ["{event} {first} {each("STATUS:CANCELLED", "X-A:b")}", "{event} {second}"]
  names: List<Text> = if each(false, true) { ["DTSTAMP", "STATUS", "SEQUENCE"] } else { [] }

  if (first_time, second_time) is (some(a), some(b)) and a.0 == b.0 and a.1 != b.1 {
    expect series_of(events, names).outdated == [if a.1 < b.1 { 2 } else { 8 }]
  } else {
    expect refusal(events, names).ends_with("and neither is newer")
  }

  // Below the highest SEQUENCE, the stamps don't matter.
  expect series_of(events + ["{event} SEQUENCE:1"], names).outdated.sorted() == [2, 8]
}

test "one stamp that can't be compared keeps the others from deciding, even on a copy" {
  events: List<Text> = [
    "{daily} DTSTAMP:20270101T090000Z LOCATION:Oak",
    "{daily} DTSTAMP:20270102T090000Z",
    daily,
  ]
  expect refusal(events, ["DTSTAMP"]).ends_with("and neither is newer")
}

test "copies are accepted whatever their stamps, but a stamp that isn't dropped is a difference" {
  stamped = "{daily} {each(stamps).0}"
  expect series_of([stamped, stamped]).outdated.is_empty()

  events: List<Text> = [daily, "{daily} DTSTAMP:20270101T090000Z"]
  expect series_of(events, ["DTSTAMP"]).outdated == [2]
  expect refusal(events).ends_with("and neither is newer")
}

test "with no main event, a RECURRENCE-ID in an unknown zone is refused wherever it comes" {
  var events: List<Text> = [
    "RECURRENCE-ID{each(":20270104", ":20270104T100000", ":20270104T100000Z", ";TZID=UTC:20270118T100000")} DTSTART:20270104",
    "RECURRENCE-ID;TZID=Mars:20270111T100000 DTSTART:20270111",
  ]
  if each(false, true) { events.reverse() }
  expect refusal(events) == "RECURRENCE-ID is in the unknown time zone \"Mars\""
}
