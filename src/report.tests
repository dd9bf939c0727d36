import ./rewrite { Settings }
import ./samples { jan_18, jan_31 }

const january = Settings { stage: Stage { until: jan_31 }, max_interval: 2 }

fn report_on(events: [Text], settings: Settings = january) -> Text {
  write(rewrite.convert(samples.calendar(events), settings), settings.stage)
}

// Returns the report without its totals.
fn sections(events: [Text]) -> Text { report_on(events).lines()[2..].join("\n").trim() }

const mondays = "UID:a DTSTART:20270104 RRULE:FREQ=WEEKLY"

const second = "UID:a RECURRENCE-ID:20270111 DTSTART:20270111"

const late_january = Settings { ..january, stage: Stage { from: jan_18, until: jan_31 } }

fn stage_report(events: [Text]) -> List<Text> {
  report_on(events, late_january).lines().map(line => "{line}")
}

fn stage_sections(events: [Text]) -> Text { stage_report(events)[3..].join("\n").trim() }

// Totals

test "the totals count each kind of change apart" {
  events: List<Text> = [
    mondays,
    "UID:b DTSTART:20270104 RRULE:FREQ=DAILY;COUNT=2",
    "UID:c DTSTART:20270104 RRULE:FREQ=DAILY;COUNT=3",
    "UID:d DTSTART:20270104",
  ]
  expect report_on(events).lines()[..2] == [
    "The new calendar has 10 meetings, in 1 weekly series and 6 single events.",
    "Series broken up: 2. Cut short after 2027-01-31: 1.",
  ]
}

test "a stage's totals count the earlier meetings that aren't canceled" {
  expect stage_report(["{mondays} EXDATE:20270111", "UID:b DTSTART:20270201"])[..3] == [
    "The new calendar has 2 meetings, in 1 weekly series and 0 single events.",
    "Series broken up: 0. Cut short after 2027-01-31: 2.",
    "Left out before 2027-01-18: 1 meeting.",
  ]
  expect stage_report([])[2] == "Left out before 2027-01-18: 0 meetings."
  expect stage_report(["DTSTART:20200101 RRULE:FREQ=DAILY;COUNT=1203", "DTSTART:20270117"])[2]
    == "Left out before 2027-01-18: 1,204 meetings."
}

// Titles and verdicts

test "a title is unescaped, and can't control the terminal" {
  expect sections(["UID:a STATUS:CANCELLED SUMMARY:a\\nb\\;\\\\n\u{1b}[2J"])
    == "a b;\\n\u{fffd}[2J (UID a): canceled"
}

test "a series goes by its own title, and not by an edit's" {
  edited = "UID:a RECURRENCE-ID:20270111 DTSTART:20270111 SUMMARY:Party"
  expect sections([edited, "{mondays} SUMMARY:Planning"]).starts_with("Planning (UID a):")
}

test "what came through whole isn't listed" {
  expect sections(["{mondays};COUNT=4", "UID:b DTSTART:20290101"]) == ""
}

test "a series may be cut short without being broken up" {
  expect sections(["{mondays};INTERVAL=2"]) == """
    Untitled (UID a): cut short
      Mon 2027-01-04 all day, every 2 weeks, 2 times (UID a)
    """
}

test "a series that has no meetings left is listed with the reason" {
  expect sections(["{mondays} STATUS:CANCELLED"]) == "Untitled (UID a): canceled"
  expect sections(["UID:a DTSTART:20270201 RRULE:FREQ=DAILY"])
    == "Untitled (UID a): cut short, with no meeting by the end date"
}

test "a stage's verdict goes by the meetings before it, in it and after it" {
  (dates, verdict) = each(
    ("20270104 RDATE:20270118", "began earlier"),
    ("20270104 RDATE:20270118,20270119", "began earlier, broken up"),
    ("20270104 RDATE:20270118,20270201", "began earlier, cut short"),
    ("20270104 RDATE:20270118,20270119,20270201", "began earlier, broken up, cut short"),
    ("20270104 RDATE:20270201", "began earlier, cut short, with no meeting in this stage"),
    ("20270104 RDATE:20270118,20270119 EXDATE:20270104", "broken up"),
    ("20270201", "cut short, with no meeting in this stage"),
    ("20270104 EXDATE:20270104", "canceled"),
    ("20270104 STATUS:CANCELLED", "canceled"),
  )
  expect stage_report(["UID:a DTSTART:{dates}"])[4] == "Untitled (UID a): {verdict}"
}

test "an event that ended earlier is only listed for a cancellation in the stage, with all its notes" {
  older = "{mondays};COUNT=1"
  expect stage_sections([older, "{mondays};COUNT=2 SEQUENCE:1 EXDATE:20270105"]) == ""
  expect stage_sections([older, "{mondays};COUNT=2 SEQUENCE:1 EXDATE:20270105,20270118"]) == """
    Untitled (UID a): ended earlier
      The event on line 2 has a newer version, and was left out.
      The cancellation of Mon 2027-01-18 on line 12 matches no meeting of this series.
    """
}

test "an event with no meeting at all has the notes on cancellations in the stage" {
  expect stage_sections(["UID:a DTSTART:20270104 EXDATE:20270104,20270105,20270119"]) == """
    Untitled (UID a): canceled
      The cancellation of Tue 2027-01-19 on line 5 matches no meeting of this series.
    """
}

test "a to-do is pointed out" {
  conversion = rewrite.convert("BEGIN:VCALENDAR\nBEGIN:VTODO\nEND:VTODO\nEND:VCALENDAR", january)
  expect write(conversion, january.stage)
    .ends_with("The VTODO on line 2 isn't an event, and was left out.\n")
}

// The order of the notes

test "stray edits and old versions are pointed out" {
  expect sections([
    "{mondays};COUNT=2",
    "{mondays};COUNT=2 SEQUENCE:1",
    "UID:a RECURRENCE-ID:20270105 DTSTART:20270118",
    "UID:a RECURRENCE-ID:20270125 DTSTART:20270125",
  ]) == """
    Untitled (UID a): kept whole
      Mon 2027-01-04 all day, weekly, 3 times (UID a)
      The event on line 13 replaces no meeting of this series, so it counts as an extra one.
      The event on line 18 replaces a meeting after this series ended, and was left out.
      The event on line 2 has a newer version, and was left out.
    """
}

test "missed cancellations and ignored dates follow the other notes, in the order of the file" {
  expect sections([
    "UID:a RECURRENCE-ID:20270113 STATUS:CANCELLED",
    "{second} RRULE:FREQ=DAILY RDATE:20270120",
    "{mondays};COUNT=2 SEQUENCE:1 EXDATE:20270106,20270105",
    mondays,
  ]) == """
    Untitled (UID a): kept whole
      Mon 2027-01-04 all day, weekly, 2 times (UID a)
      The event on line 21 has a newer version, and was left out.
      The cancellation of Wed 2027-01-13 on line 2 matches no meeting of this series.
      The RRULE on line 11 is on an edit of one meeting, and was ignored.
      The RDATE on line 12 is on an edit of one meeting, and was ignored.
      The cancellation of Wed 2027-01-06 on line 19 matches no meeting of this series.
      The cancellation of Tue 2027-01-05 on line 19 matches no meeting of this series.
    """
}

test "a section has its entries, the meetings under way, the next meeting, and then other notes" {
  expect stage_sections([
    "{mondays} DURATION:P10D EXDATE:20270119 RDATE:20270109",
    "UID:a RECURRENCE-ID:20270125 DTSTART:20270111 DURATION:P8D",
  ]) == """
    Untitled (UID a): began earlier, cut short
      Mon 2027-01-18 all day, once (UID a-20270118)
      The meeting of Sat 2027-01-09 is still under way on 2027-01-18, and was left out.
      The meeting of Mon 2027-01-11 is still under way on 2027-01-18, and was left out.
      The meeting of Mon 2027-01-11 is still under way on 2027-01-18, and was left out.
      It next meets on Mon 2027-02-01.
      The cancellation of Tue 2027-01-19 on line 7 matches no meeting of this series.
    """
}

// Cancellations that name no meeting

test "a missed cancellation that's read in the company's zone has that zone's day" {
  settings = Settings { ..january, zone: "Europe/Berlin" }
  events: List<Text> = ["DTSTART:{each("20270104", "20270104T090000")} EXDATE:20270104T230000Z"]
  expect report_on(events, settings)
    .contains("The cancellation of Tue 2027-01-05 on line 4 matches no meeting")
}

test "a cancellation is matched against a rule as the company's zone ends it" {
  settings = Settings { ..january, zone: each("America/New_York", "America/Sao_Paulo") }
  events: List<Text> = ["{mondays};UNTIL=20270118T045959Z EXDATE:20270118"]
  expect report_on(events, settings).contains("matches no meeting")
    == (settings.zone == "America/New_York")
}

test "an UNTIL that no meeting reaches keeps its reading, so --zone doesn't change the report" {
  settings = Settings { ..january, zone: each(none, "Europe/Berlin") }
  events: List<Text> = [
    "{mondays};UNTIL=20270124T230000Z EXDATE:20270118,20270125",
    "UID:a RECURRENCE-ID;RANGE=THISANDFUTURE:20270111 STATUS:CANCELLED",
  ]
  expect report_on(events, settings).ends_with(
    "(UID a)\n  The cancellation of Mon 2027-01-25 on line 6 matches no meeting of this series.\n"
  )
}

// Dates on an edit

fn ignores_dates(events: [Text]) -> Bool { sections(events).contains("and was ignored") }

test "a date on an edit needs no note if the main event has the same parameters and value" {
  main = "{mondays} EXDATE;VALUE=DATE;X-A=b:20270118"
  expect not ignores_dates([
    main,
    "{second} RRULE:FREQ=WEEKLY EXDATE;X-A=\"b\";VALUE=DATE:20270118",
  ])

  other = each(
    "EXDATE;VALUE=DATE:20270118",
    "EXDATE;VALUE=DATE;X-A=b:20270125",
    "RDATE;VALUE=DATE;X-A=b:20270118",
  )
  expect ignores_dates([main, "{second} {other}"])
}

test "dates are pointed out on just the edits that are applied, even after the end date" {
  edited = "{second} EXDATE:20270118"
  expect ignores_dates([edited])
  expect ignores_dates([mondays, "UID:a RECURRENCE-ID:20270301 DTSTART:20270301 EXDATE:20270118"])
  expect not ignores_dates([mondays, edited, "{second} SEQUENCE:1"])
  expect not ignores_dates([mondays, "{edited} STATUS:CANCELLED"])
  expect not ignores_dates([
    mondays + each(" EXDATE:20270111", " STATUS:CANCELLED", ";COUNT=1"),
    edited,
  ])
}

// Edits of canceled meetings

// Returns the lines of the edits that the report says are of canceled meetings.
fn canceled_edits(events: [Text], settings: Settings = january) -> Text {
  report_on(events, settings)
    .lines()
    .filter_map(
      line => line.strip_suffix(" edits a canceled meeting, so that meeting was left out.")
    )
    .map(line => line.trim_prefix("  The event on line "))
    .join(" ")
}

const twice_a_day = "UID:a DTSTART:20270104T090000 RRULE:FREQ=DAILY;BYHOUR=9,15"

test "an edit is reported however its meeting is canceled, whether or not the series has it" {
  range = each("", ";RANGE=THISANDFUTURE")
  time = each("20270111T150000", "20270111T160000")
  edited = "UID:a RECURRENCE-ID{range}:{time} DTSTART:{time} SEQUENCE:1"
  by_day = "UID:a RECURRENCE-ID:20270111 STATUS:CANCELLED"
  from_before = "UID:a RECURRENCE-ID;RANGE=THISANDFUTURE:20270105T090000 STATUS:CANCELLED"
  calendars: List<List<Text>> = [
    ["{twice_a_day} EXDATE:{time}"],
    ["{twice_a_day} EXDATE:20270111"],
    [twice_a_day, by_day],
    [twice_a_day, from_before],
    [from_before],
  ]
  others = each(calendars)
  expect canceled_edits([edited] + others) == "2"
  expect canceled_edits([edited, edited] + others) == "2 8"
}

test "an edit isn't called canceled if it's held or replaced, or its whole series is canceled" {
  skipping = "{mondays} EXDATE:20270111"
  expect canceled_edits([second, "{mondays} EXDATE:20270118"]) == ""
  expect canceled_edits([second, skipping, "{second} SEQUENCE:1"]) == "13"
  expect canceled_edits([second, skipping, "{second} SEQUENCE:1 STATUS:CANCELLED"]) == ""
  expect canceled_edits([second, "{skipping} STATUS:CANCELLED"]) == ""
}

test "a this and future edit that still counts is reported if a newer event cancels its own meeting" {
  onward = "UID:a RECURRENCE-ID;RANGE=THISANDFUTURE:20270111 DTSTART:20270112"
  expect canceled_edits([onward, mondays, "{second} SEQUENCE:1 STATUS:CANCELLED"]) == "2"
  expect canceled_edits([onward, mondays, "{onward} SEQUENCE:1 STATUS:CANCELLED"]) == ""
}

test "an edit of a canceled meeting is reported in the stage of its new start, by its own clock" {
  (start, lines) = each(
    (";TZID=Pacific/Honolulu:20270117T235959", ""),
    (";TZID=Pacific/Kiritimati:20270118T000000", "2"),
    (";TZID=Pacific/Honolulu:20270131T235959", "2"),
    (";TZID=Pacific/Kiritimati:20270201T000000", ""),
    // A start in UTC is put on its series' clock.
    (":20270117T230000Z", "2"),
    (":20270131T230000Z", ""),
  )
  day = each("20270111", "20270125", "20290101")
  events: List<Text> = [
    "UID:a RECURRENCE-ID:{day} DTSTART{start}",
    "UID:a DTSTART;TZID=Europe/Berlin:20270104T090000 RRULE:FREQ=WEEKLY EXDATE:{day}",
  ]
  expect canceled_edits(events, late_january) == lines
}

test "such an edit gives its series a section, and goes among the missed cancellations" {
  moved = "UID:a RECURRENCE-ID:20270111 DTSTART:20270119"
  expect stage_sections([moved, "{mondays};COUNT=2 EXDATE:20270111"]) == """
    Untitled (UID a): ended earlier
      The event on line 2 edits a canceled meeting, so that meeting was left out.
    """
  expect sections([
    "{mondays};COUNT=2 SEQUENCE:1 EXDATE:20270105,20270111",
    moved,
    "UID:a RECURRENCE-ID:20270106 STATUS:CANCELLED",
    mondays,
  ]) == """
    Untitled (UID a): kept whole
      Mon 2027-01-04 all day, once (UID a)
      The event on line 19 has a newer version, and was left out.
      The cancellation of Tue 2027-01-05 on line 7 matches no meeting of this series.
      The event on line 9 edits a canceled meeting, so that meeting was left out.
      The cancellation of Wed 2027-01-06 on line 14 matches no meeting of this series.
    """
}

// What's on either side of a stage

test "an earlier meeting is under way if it ends after the first day begins, by its start's clock" {
  (when, is_under_way) = each(
    (":20270115 DTEND:20270118", false),
    (":20270115 DTEND:20270119", true),
    (":20270117", false),
    (":20270117T230000 DURATION:PT1H", false),
    (":20270117T230000 DURATION:PT1H1S", true),
    (";TZID=America/Los_Angeles:20270117T230000 DTEND;TZID=Asia/Tokyo:20270118T170000", false),
    (";TZID=Asia/Tokyo:20270117T230000 DTEND;TZID=America/Los_Angeles:20270117T070001", true),
    (";TZID=Europe/Berlin:20270101T090000 DURATION:P4000000000W", true),
    // The clocks go back on October 25, so these 90 days have an extra hour.
    (";TZID=Europe/Berlin:20261020T003000 DURATION:P90D", true),
    (";TZID=Europe/Berlin:20261020T003000 DURATION:PT2160H", false),
    (":20270115 DTEND:20270119 EXDATE:20270115", false),
  )
  expect stage_sections(["DTSTART{when}"]).contains("still under way") == is_under_way
}

test "the next meeting is the earliest after the end date, wherever it was first put" {
  (others, day) = each(
    ("RECURRENCE-ID:20270208 STATUS:CANCELLED", "Mon 2027-02-01"),
    ("RECURRENCE-ID:20270201 STATUS:CANCELLED", "Mon 2027-02-08"),
    ("RECURRENCE-ID:20270201 DTSTART:20270301", "Mon 2027-02-08"),
    ("RECURRENCE-ID:20270201 DTSTART:20270101", "Mon 2027-02-08"),
    ("RECURRENCE-ID;RANGE=THISANDFUTURE:20270125 DTSTART:20270301", "Mon 2027-03-01"),
    ("RECURRENCE-ID;RANGE=THISANDFUTURE:20270201 DTSTART:20270106", "Wed 2027-02-03"),
  )
  expect stage_sections([mondays, "UID:a {others}"]).ends_with("\n  It next meets on {day}.")
}

test "the next meeting may be moved from long before the stage, or from long after it" {
  moved = "UID:a RECURRENCE-ID:{each("20270104", "20290101")} DTSTART:20270203"
  expect stage_sections(["{mondays} EXDATE:20270201", moved])
    .ends_with("\n  It next meets on Wed 2027-02-03.")
}
