import ./samples { jan_18, missed, mondays, moved, onward }

test "each value of an EXDATE that names no meeting is pointed out, by the series' day" {
  expect missed(["{mondays} EXDATE:20270111T230000Z,20270118,20270105 EXDATE:20270105"])
    == "12:5 5:5 5:6"
  expect missed(["{mondays};{each("COUNT=2", "UNTIL=20270118T075959Z")} EXDATE:20270118"]) == "18:5"
  expect missed(["{mondays} EXDATE:20270131T225959Z,20270131T230000Z,20270202"]) == "31:5"
  expect missed(["DTSTART:20270104 EXDATE:20270105"]) == "5:4"
}

test "a cancellation names a meeting by its original time, and may name an extra one" {
  expect missed(["{mondays} EXDATE:20270111", moved("0111", "0112")]) == ""
  expect missed(["{mondays} EXDATE:20270112", moved("0111", "0112")]) == "12:5"

  skipped = "EXDATE:{each("20270120", "20270120T080000Z")}"
  expect missed(["{mondays} {skipped} RDATE:20270120"]) == ""
  expect missed(["{mondays} {skipped}", moved("0120", "0121")]) == ""
  expect missed(["{mondays};COUNT=2 {skipped}", moved("0120", "0121")]) == "20:5"
}

test "a meeting may be canceled twice, or after the rest are canceled or moved past the end date" {
  rest = "{onward}:20270111T080000Z {each("STATUS:CANCELLED", "DTSTART:20270301T080000Z")}"
  skipped = "EXDATE:20270104,20270104T080000Z,20270125,20270125T080000Z,20270125T090000Z,20270126"
  expect missed(["{mondays} {skipped}", rest]) == "25:5 26:5"
}

test "a replaced cancellation isn't pointed out, nor one of a series that's canceled or absent" {
  id = "RECURRENCE-ID:20270112T080000Z"
  wrong = "{id} STATUS:CANCELLED"
  expect missed([mondays, wrong, "{wrong} SEQUENCE:1"]) == "12:10"
  expect missed(["{mondays};COUNT=2", wrong, "{moved("0112", "0113")} SEQUENCE:1"]) == ""
  expect missed(["{mondays} EXDATE:20270112", "{mondays} SEQUENCE:1"]) == ""
  expect missed(["{mondays} EXDATE:20270112 STATUS:CANCELLED", wrong]) == ""
  expect missed([moved("0111", "0111"), wrong]) == ""
}

test "an edit that a cancellation has replaced isn't an extra meeting for it to name" {
  canceled = "RECURRENCE-ID:20270112T080000Z STATUS:CANCELLED SEQUENCE:1"
  expect missed([canceled, mondays, moved("0112", "0113")]) == "12:2"
}

test "a missed cancellation is only pointed out in the stage that has its day" {
  skipped = "EXDATE:20270117T225959Z,20270117T230000Z,20270131,20270202"
  expect missed(["{mondays} {skipped}"], jan_18) == "18:5 31:5"
}
