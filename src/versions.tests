import ./samples { daily, outdated, refusal, series_of }
import ./times { Clock }

test "the newest version of an event wins, and an exact copy is harmless" {
  events: List<Text> = [
    "{daily} SEQUENCE:10 DTSTAMP:20260101T000000Z",
    "{daily} SEQUENCE:10 DTSTAMP:20260201T000000Z LOCATION:Oak",
    "{daily} SEQUENCE:9 DTSTAMP:20260301T000000Z",
    "{daily} SEQUENCE:10 DTSTAMP:20260201T000000Z LOCATION:Oak",
  ]
  expect series_of(events).pattern is some(pattern)
    and pattern.event.required("LOCATION").value == "Oak"
  expect outdated(events) == [2, 15]
}

// Ways to stamp an event, each with its kind of time and its hour, if it can be compared.
const stamps: List<(Text, (Clock, Int)?)> = [
  ("DTSTAMP:20270105T090000Z", (:utc, 9)),
  ("DTSTAMP:20270105T120000Z", (:utc, 12)),
  ("DTSTAMP:\t20270105T150000Z", (:utc, 15)),
  ("DTSTAMP:20270105T100000", (:floating, 10)),
  ("DTSTAMP:20270105T130000", (:floating, 13)),
  ("DTSTAMP;TZID=America/New_York:20270105T080000", none),
  ("DTSTAMP;TZID=America/New_York:20270105T110000", none),
  ("DTSTAMP:20270106", none),
  ("DTSTAMP:20270230T090000Z", none),
  ("DTSTAMP:2027-02-05T09:00:00Z", none),
  ("LAST-MODIFIED:20270105T090000Z", none),
]

test "DTSTAMP picks a version only if the stamps are all in UTC, or all have no zone" {
  (first, first_time) = each(stamps)
  (second, second_time) = each(stamps)
  id = each("UID:a", "RECURRENCE-ID:20270104", "RECURRENCE-ID;RANGE=THISANDFUTURE:20270104")
  event = "{id} DTSTART:20270104"
  events: List<Text> = ["{event} {first} {each("STATUS:CANCELLED", "X-A:b")}", "{event} {second}"]
  names: List<Text> = if each(false, true) { ["DTSTAMP", "STATUS", "SEQUENCE"] } else { [] }

  if (first_time, second_time) is (some(a), some(b)) and a.0 == b.0 and a.1 != b.1 {
    expect outdated(events, names) == [if a.1 < b.1 { 2 } else { 8 }]
  } else {
    expect refusal(events, names).ends_with("and neither is newer")
  }

  // Below the highest SEQUENCE, the stamps don't matter.
  expect outdated(events + ["{event} SEQUENCE:1"], names).sorted() == [2, 8]
}

test "one stamp that can't be compared keeps the others from deciding, even on a copy" {
  events: List<Text> = [
    "{daily} DTSTAMP:20270101T090000Z LOCATION:Oak",
    "{daily} DTSTAMP:20270102T090000Z",
    daily,
  ]
  expect refusal(events, ["DTSTAMP"]).ends_with("and neither is newer")
}

test "copies are accepted whatever their stamps, but a stamp that isn't dropped is a difference" {
  stamped = "{daily} {each(stamps).0}"
  expect outdated([stamped, stamped]).is_empty()

  events: List<Text> = [daily, "{daily} DTSTAMP:20270101T090000Z"]
  expect outdated(events, ["DTSTAMP"]) == [2]
  expect refusal(events).ends_with("and neither is newer")
}
