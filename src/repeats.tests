import ./ical { Property }
import ./samples

// Shows the first repeats, without their time if it's 09:00.
fn repeats(first: Str, text: Str, limit: Int = 5) -> Text {
  start = samples.wall_of(if first.size == 8 { "{first}T090000" } else { first })
  var found = List<Text>()
  each_after(rule.read(Property { name: "RRULE", value: text }), start, wall => {
    found.push(samples.floating(wall).trim_suffix("T090000"))
    found.size < limit
  })

  found.join(" ")
}

// Most of these cases are from RFC 5545, 3.8.5.3.
test "daily and weekly rules" {
  expect repeats("19970902", "FREQ=DAILY;INTERVAL=10;COUNT=4") == "19970912 19970922 19971002"
  expect repeats("19691225", "FREQ=WEEKLY;COUNT=3") == "19700101 19700108"
  biweekly = "FREQ=WEEKLY;INTERVAL=2;COUNT=4;BYDAY=TU,SU"
  expect repeats("19970805", biweekly) == "19970810 19970819 19970824"
  expect repeats("19970805", "{biweekly};WKST=SU") == "19970817 19970819 19970831"
}

test "monthly rules" {
  expect repeats("20270129", "FREQ=MONTHLY;BYDAY=-1FR", 3) == "20270226 20270326 20270430"
  expect repeats("20270131", "FREQ=MONTHLY", 2) == "20270331 20270531"
  expect repeats("19970928", "FREQ=MONTHLY;BYMONTHDAY=-3", 2) == "19971029 19971128"
  expect repeats("19970902", "FREQ=MONTHLY;BYDAY=FR;BYMONTHDAY=13", 2) == "19980213 19980313"
  expect repeats("19970929", "FREQ=MONTHLY;BYDAY=MO,TU,WE,TH,FR;BYSETPOS=-2", 3)
    == "19971030 19971127 19971230"
}

test "yearly rules" {
  expect repeats("20960229", "FREQ=YEARLY", 1) == "21040229"
  expect repeats("19970519", "FREQ=YEARLY;BYDAY=20MO", 2) == "19980518 19990517"
  expect repeats("20261126", "FREQ=YEARLY;BYMONTH=11;BYDAY=4TH", 1) == "20271125"
  expect repeats("19970101", "FREQ=YEARLY;INTERVAL=3;BYYEARDAY=1,100,-1")
    == "19970410 19971231 20000101 20000409 20001231"
  expect repeats("19970512", "FREQ=YEARLY;BYWEEKNO=20", 2) == "19980511 19990517"
  expect repeats("20241230", "FREQ=YEARLY;INTERVAL=2;BYWEEKNO=1;BYDAY=MO", 2) == "20270104 20290101"
  expect repeats("20260102", "FREQ=YEARLY;BYWEEKNO=-1;BYDAY=FR", 2) == "20270101 20271231"
}

test "several times a day" {
  expect repeats("19970902", "FREQ=DAILY;BYHOUR=9,16;BYMINUTE=0,20", 4)
    == "19970902T092000 19970902T160000 19970902T162000 19970903"
  expect repeats("19970902", "FREQ=HOURLY;INTERVAL=7", 3)
    == "19970902T160000 19970902T230000 19970903T060000"
  expect repeats("19970902", "FREQ=MINUTELY;INTERVAL=90;COUNT=3")
    == "19970902T103000 19970902T120000"
}

test "a start that's off the rule still counts as the first meeting" {
  expect repeats("20270106", "FREQ=WEEKLY;BYDAY=FR;COUNT=2") == "20270108"
  expect repeats("20270106", "FREQ=DAILY;COUNT=1") == ""
}

test "a rule that never matches ends, and so does the year 9999" {
  expect repeats("99000101", "FREQ=YEARLY;BYMONTH=2;BYMONTHDAY=30") == ""
  expect repeats("99000101", "FREQ=SECONDLY;INTERVAL=2;BYSECOND=1") == ""
  expect repeats("99991224", "FREQ=WEEKLY;BYDAY=FR,SA") == "99991225 99991231"
  expect repeats("20270101", "FREQ={each("WEEKLY", "MONTHLY", "YEARLY")};INTERVAL=2147483647") == ""
}
