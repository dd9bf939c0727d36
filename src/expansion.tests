import ./ical { Problem }
import ./samples { berlin, jan_18, january, mondays, moved, onward }

test "the end date is included, by the meeting's own clock" {
  expect january(["DTSTART;TZID=Pacific/Honolulu:20270130T230000 RRULE:FREQ=DAILY"])
    == "30@230000 31@230000 cut"
  expect january(["DTSTART:20270201T090000 RRULE:FREQ=DAILY"]) == "cut"
  expect january(["DTSTART:20270201T090000"]) == "20270201"
}

test "a series is cut short only if it really has a later meeting" {
  expect january(["{mondays};COUNT=4"]) == "04 11 18 25"
  expect january(["{mondays};COUNT=5 EXDATE:20270201"]) == "04 11 18 25"
  expect january(["{mondays};COUNT=6 EXDATE:20270201"]) == "04 11 18 25 cut"
  expect january(["{mondays};COUNT=2 RDATE:20290101"]) == "04 11 cut"
}

test "a stage has both its first day and its last, by each meeting's own clock" {
  zone = each("Pacific/Honolulu", "Pacific/Kiritimati")
  edges = "RDATE;TZID={zone}:20270118T000000,20270131T235959,20270201T000000"
  expect january(["DTSTART;TZID={zone}:20270117T235959 {edges}"], jan_18)
    == "18@000000 31@235959 cut"
}

test "a stage leaves out one-off appointments on either side" {
  expect january(["DTSTART:20270117T090000"], jan_18) == ""
  expect january(["DTSTART:20270118T090000"], jan_18) == "18"
  expect january(["DTSTART:20270201T090000"], jan_18) == "cut"
}

test "a meeting may be moved into a stage, or out of it" {
  expect january([mondays, moved("0104", "0120"), moved("0118", "0115")], jan_18) == "20 25 cut"
  expect january([moved("0104", "0120"), moved("0118", "0115")], jan_18) == "20"
}

test "history still counts in a stage" {
  expect january(["{mondays};COUNT=3"], jan_18) == "18"
  to_oak = "{onward}:20270104T080000Z DTSTART;{berlin}:20270105T090000 LOCATION:Oak"
  expect january([mondays, to_oak], jan_18) == "19Oak 26Oak cut"
  expect january([mondays, "{onward}:20270111 STATUS:CANCELLED"], jan_18) == ""

  unclear = "DTSTART:20270104 RRULE:FREQ=WEEKLY;UNTIL=20270110T230000Z"
  expect january([unclear], jan_18) fails Problem { line: 2, .. }
}
