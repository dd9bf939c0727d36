import ./samples { daily, january, mondays, moved, onward, outdated }

test "a newer event for one meeting doesn't bring back the later ones that were canceled with it" {
  canceled = "{onward}:20270111T080000Z STATUS:CANCELLED"
  newer = "{moved("0111", "0112")} SEQUENCE:1"
  expect january([mondays, canceled, "{newer} STATUS:CANCELLED"]) == "04"
  expect january([mondays, canceled, newer]) == "04 12"
}

test "a newer event for one meeting doesn't bring back the rest of a canceled day" {
  twice_a_day = "{mondays};BYHOUR=9,15;COUNT=4"
  canceled = "RECURRENCE-ID:20270111 STATUS:CANCELLED"
  newer = "{moved("0111", "0112")} SEQUENCE:1"
  expect january([twice_a_day, canceled, "{newer} STATUS:CANCELLED"]) == "04 04@150000"
  expect january([twice_a_day, canceled, newer]) == "04 04@150000 12"
}

test "a newer event for one meeting doesn't send the later ones back to their old room" {
  to_oak = "{onward}:20270111T080000Z DTSTART:20270111T080000Z LOCATION:Oak"
  newer = "{moved("0111", "0112")} SEQUENCE:1"
  expect january([mondays, to_oak, "{newer} STATUS:CANCELLED"]) == "04 18Oak 25Oak cut"
  expect january([mondays, to_oak, newer]) == "04 12 18Oak 25Oak cut"
}

test "a newer event that reaches as far replaces all of an older one" {
  to_oak = "DTSTART:20270111T080000Z LOCATION:Oak SEQUENCE:1"
  id = "{onward}:20270111T080000Z"
  expect january([mondays, "{id} STATUS:CANCELLED", "{id} {to_oak}"]) == "04 11Oak 18Oak 25Oak cut"

  day = "RECURRENCE-ID:20270111"
  expect january(["{mondays};BYHOUR=9,15;COUNT=4", "{day} STATUS:CANCELLED", "{day} {to_oak}"])
    == "04 04@150000 11Oak 11@150000"
}

test "an event is outdated only if none of it counts, and is then listed once" {
  wide = "RECURRENCE-ID{each(";RANGE=THISANDFUTURE:20270105T003000", ":20270105")} STATUS:CANCELLED"
  narrow = "RECURRENCE-ID:20270105T003000 STATUS:CANCELLED"
  expect outdated([wide, "{narrow} SEQUENCE:1", daily]).is_empty()
  expect outdated([wide, "{wide} SEQUENCE:1", daily]) == [2]
  expect outdated([narrow, "{wide} SEQUENCE:1", daily]) == [2]
}
