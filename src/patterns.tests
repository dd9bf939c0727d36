import ./samples { berlin, january, mondays }

test "added dates and second rules join in, and nothing is doubled" {
  expect january(["{mondays};COUNT=2 RDATE:20270111T080000Z,20270102T110000Z RDATE:20270120"])
    == "02@120000 04 11 20"
  expect january(["{mondays};COUNT=2 RRULE:FREQ=DAILY;COUNT=2"]) == "04 05 11"
}

test "an all-day series ignores times of day" {
  expect january([
    "DTSTART:20270101 RRULE:FREQ=DAILY;COUNT=3;BYHOUR=5 EXDATE;{berlin}:20270102T000000",
  ]) == "01 03"
}

test "an all-day series ignores minutes and seconds too" {
  expect january(["DTSTART:20270101 RRULE:FREQ=DAILY;COUNT=3;{each("BYMINUTE", "BYSECOND")}=1,2"])
    == "01 02 03"
}
