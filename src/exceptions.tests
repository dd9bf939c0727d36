import ./samples { outdated }

const daily = "DTSTART;TZID=Europe/Berlin:20270104T003000 RRULE:FREQ=DAILY"

test "an event is outdated only if none of it counts, and is then listed once" {
  wide = "RECURRENCE-ID{each(";RANGE=THISANDFUTURE:20270105T003000", ":20270105")} STATUS:CANCELLED"
  narrow = "RECURRENCE-ID:20270105T003000 STATUS:CANCELLED"
  expect outdated([wide, "{narrow} SEQUENCE:1", daily]).is_empty()
  expect outdated([wide, "{wide} SEQUENCE:1", daily]) == [2]
  expect outdated([narrow, "{wide} SEQUENCE:1", daily]) == [2]
}
