import ./samples { daily, refusal }

test "what can't be read with certainty is refused" {
  expect refusal([daily, "{daily} LOCATION:Oak"]).ends_with("and neither is newer")
  expect refusal([daily, "{daily} SEQUENCE:x"]) == "SEQUENCE isn't a number"
  expect refusal(["{daily} EXRULE:FREQ=WEEKLY"]) == "EXRULE isn't supported"
  expect refusal(["{daily} EXDATE:tomorrow"])
    == "EXDATE has \"tomorrow\", which isn't a date or a time"
  expect refusal(["DTSTART:{each("20270104", "20270104T090000")} EXDATE:20270104T230000Z"])
    == "EXDATE has a time zone, but its series has none. Give one with --zone"
  expect refusal(["DTSTART:20270104 RRULE:FREQ=HOURLY"])
    == "RRULE repeats an all-day event within a day"
  expect refusal([daily, "RECURRENCE-ID;RANGE=THISANDPRIOR:20270105"])
    == "RECURRENCE-ID has a RANGE that isn't supported"
  expect refusal([daily, "RECURRENCE-ID;RANGE=THISANDFUTURE:20270105 {daily}"])
    == "RECURRENCE-ID with a RANGE and dates of its own isn't supported"
}

test "an EXRULE is refused on an edit too, and not copied to the new calendar" {
  id = "RECURRENCE-ID{each("", ";RANGE=THISANDFUTURE")}:20270105"
  expect refusal([daily, "{id} DTSTART:20270105 EXRULE:FREQ=WEEKLY"]) == "EXRULE isn't supported"
}

test "an edit of this and future meetings can't add or skip dates" {
  id = "RECURRENCE-ID;RANGE=THISANDFUTURE:20270105"
  expect refusal([daily, "{id} DTSTART:20270105 {each("RDATE", "EXDATE")}:20270106"])
    == "RECURRENCE-ID with a RANGE and dates of its own isn't supported"
}
