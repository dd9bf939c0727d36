import ./samples { refusal, series_of }

const daily = "DTSTART;TZID=Europe/Berlin:20270104T003000 RRULE:FREQ=DAILY"

test "an edit finds its meeting however the time is written" {
  id = each(
    ";TZID=Europe/Berlin:20270105T003000",
    ":20270104T233000Z",
    ":20270105T003000",
    ";TZID=America/New_York:20270104T183000",
    ";VALUE=DATE:20270105",
  )
  series = series_of([daily, "RECURRENCE-ID{id} DTSTART:20270109T100000Z"])
  expect series.edits[0].original.start == times.parse("20270105T003000", "Europe/Berlin")
}

test "with no main event, a RECURRENCE-ID in an unknown zone is refused wherever it comes" {
  var events: List<Text> = [
    "RECURRENCE-ID{each(":20270104", ":20270104T100000", ":20270104T100000Z", ";TZID=UTC:20270118T100000")} DTSTART:20270104",
    "RECURRENCE-ID;TZID=Mars:20270111T100000 DTSTART:20270111",
  ]
  if each(false, true) { events.reverse() }
  expect refusal(events) == "RECURRENCE-ID is in the unknown time zone \"Mars\""
}
