import ./samples { berlin, january, mondays, moved, onward }

test "a skipped date still counts toward COUNT, and may be the first" {
  expect january(["{mondays};COUNT=4 EXDATE:20270104T080000Z EXDATE;{berlin}:20270118T090000"])
    == "11 25"
}

test "a canceled meeting stays away, even if it was also added or edited" {
  three = "{mondays};COUNT=3 RDATE:20270111T080000Z"
  edit_it = moved("0111", "0112")
  expect january(["{three} EXDATE:{each("20270111", "20270111T080000Z")}", edit_it]) == "04 18"
  expect january([three, "RECURRENCE-ID:20270111 STATUS:CANCELLED"]) == "04 18"
  expect january([three, "{edit_it} STATUS:cancelled SEQUENCE:1", edit_it]) == "04 18"
  expect january(["{three} STATUS:CANCELLED", edit_it]) == ""
  expect january([mondays, "{onward}:20270111 STATUS:CANCELLED", moved("0118", "0105")]) == "04"
}

test "a status may be spelled the American way" {
  expect january(["{mondays};COUNT=2", "RECURRENCE-ID:20270111 STATUS:Canceled"]) == "04"
}

test "a bare date cancels all of its day, in a cancellation of this and future meetings too" {
  twice_a_day = "DTSTART:20270104T090000 RRULE:FREQ=DAILY;BYHOUR=7,9"
  expect january([twice_a_day, "{onward}:20270106 STATUS:CANCELLED"]) == "04 05@070000 05"
}

test "of two cancellations of this and future meetings, the earlier one counts" {
  (first, second) = each(("0111", "0125"), ("0125", "0111"))
  expect january([
    mondays,
    "{onward}:2027{first}T080000Z STATUS:CANCELLED",
    "{onward}:2027{second}T080000Z STATUS:CANCELLED",
  ]) == "04"
}
