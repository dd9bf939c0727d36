import time { Date }
import ./samples

const march = Settings { stage: Stage { until: Date { year: 2027, month: 3, day: 31 } } }

// Returns the new calendar's events, in the form that `samples.calendar` takes.
fn converted(events: [Text], settings: Settings = march) -> List<Text> {
  ical.parse(convert(samples.calendar(events), settings).calendar).children.map(event => {
    event.properties.map(property => property.content()).join(" ")
  })
}

const mondays = "UID:a DTSTART:20270104T090000 RRULE:FREQ=WEEKLY;COUNT=5 LOCATION:Oak"
const third = "UID:a RECURRENCE-ID:20270118T090000"

const onward = "UID:a RECURRENCE-ID;RANGE=THISANDFUTURE"

const from_jan_18 = Settings { stage: Stage { ..march.stage, from: samples.jan_18 } }

// Converts the days of March from `first` to `last`.
fn in_march(events: [Text], first: Int, last: Int) -> List<Entry> {
  day_before = Date { year: 2027, month: 2, day: 28 }
  stage = Stage {
    from: day_before.plus_days(first),
    until: day_before.plus_days(last) else panic("a date"),
  }

  convert(samples.calendar(events), Settings { stage }).outcomes
    .flat_map(outcome => outcome.entries)
}

// Runs

test "a plain series and an appointment stay as they are" {
  events: List<Text> = [mondays, "UID:b DTSTART:20290101T090000Z DTEND:20290101T100000Z X-A;B=c:d"]
  expect converted(events) == events
}

test "a skipped date splits a series" {
  expect converted(["{mondays} EXDATE:20270111T090000"]) == [
    "UID:a DTSTART:20270104T090000 LOCATION:Oak",
    "UID:a-2 DTSTART:20270118T090000 RRULE:FREQ=WEEKLY;COUNT=3 LOCATION:Oak",
  ]
}

test "a meeting with another room, length or clock leaves its series" {
  changed = each(
    "DTSTART:20270118T090000 LOCATION:Elm",
    "DTSTART:20270118T090000 DTEND:20270118T091500 LOCATION:Oak",
    "DTSTART:20270118T090000Z LOCATION:Oak",
  )
  expect converted([mondays, "{third} {changed}"]) == [
    "UID:a DTSTART:20270104T090000 RRULE:FREQ=WEEKLY;COUNT=2 LOCATION:Oak",
    "UID:a-2 {changed}",
    "UID:a-3 DTSTART:20270125T090000 RRULE:FREQ=WEEKLY;COUNT=2 LOCATION:Oak",
  ]
}

test "an edit that changes nothing doesn't split a series" {
  expect converted([mondays, "{third} LOCATION:Oak SEQUENCE:1 DTSTART:20270118T090000"])
    == [mondays]
}

test "an edit that only writes the same times in UTC doesn't split a series" {
  start = "UID:a DTSTART;TZID=Europe/Berlin:20270104T090000"
  whole = "{start} DTEND;TZID=Europe/Berlin:20270104T100000 RRULE:FREQ=WEEKLY;COUNT=5"
  edit_start = each(":20270118T080000Z", ";TZID=Europe/Berlin:20270118T090000")
  expect converted([whole, "{third} DTSTART{edit_start} DTEND:20270118T090000Z"]) == [whole]
}

test "last Fridays are single events, unless a longer interval is allowed" {
  fridays = "UID:a DTSTART:20270129T160000 RRULE:FREQ=MONTHLY;BYDAY=-1FR"
  expect converted([fridays]) == [
    "UID:a DTSTART:20270129T160000",
    "UID:a-2 DTSTART:20270226T160000",
    "UID:a-3 DTSTART:20270326T160000",
  ]
  expect converted([fridays], Settings { ..march, max_interval: 4 })
    == ["UID:a DTSTART:20270129T160000 RRULE:FREQ=WEEKLY;INTERVAL=4;COUNT=3"]
}

// Times and lengths

const in_berlin = "UID:a DTSTART;TZID=Europe/Berlin:20270104T090000"

test "a series keeps its local time when the clocks change" {
  start = "UID:a DTSTART;TZID=America/New_York:20270301T090000"
  expect converted(["{start} RRULE:FREQ=WEEKLY"]) == ["{start} RRULE:FREQ=WEEKLY;COUNT=5"]
}

test "an added period has its own length, even at a time that the rule has" {
  period = "20270111T090000/{each("PT15M", "20270111T091500")}"
  expect converted([
    "UID:a DTSTART:20270104T090000 RRULE:FREQ=WEEKLY;COUNT=2 RDATE;VALUE=PERIOD:{period}",
  ]) == ["UID:a DTSTART:20270104T090000", "UID:a-2 DTSTART:20270111T090000 DTEND:20270111T091500"]
}

test "an edit that starts in UTC keeps the zone that it ends in" {
  end = "DTEND;TZID=Asia/Tokyo:20270105T060000"
  expect converted([in_berlin, "UID:a RECURRENCE-ID:20270104 DTSTART:20270104T080000Z {end}"])
    == ["{in_berlin} {end}"]
}

test "a time in the second pass of a repeated hour stays in UTC" {
  second_pass = "20261025T013000Z"
  expect converted(["{in_berlin} RDATE:{second_pass}"])[0] == "UID:a DTSTART:{second_pass}"
  expect converted([in_berlin, "UID:a RECURRENCE-ID:20270104 DTSTART:{second_pass}"])
    == ["UID:a DTSTART:{second_pass}"]
}

test "a new room for this and future meetings doesn't shorten a long one" {
  expect converted([
    "UID:a DTSTART:20270104T090000 DURATION:PT1H RDATE;VALUE=PERIOD:20270120T090000/PT3H",
    "{onward}:20270104T090000 DTSTART:20270104T090000 DURATION:PT1H LOCATION:Elm",
  ])[1] == "UID:a-2 DTSTART:20270120T090000 DTEND:20270120T120000 LOCATION:Elm"
}

test "a new room from a time that the clocks skip doesn't move the later meetings" {
  start = "DTSTART;TZID=America/New_York:20270314T023000"
  expect converted([
    "UID:a {start} RRULE:FREQ=WEEKLY;COUNT=3",
    "{onward}:20270314T073000Z {start} LOCATION:Elm",
  ]) == ["UID:a {start} RRULE:FREQ=WEEKLY;COUNT=3 LOCATION:Elm"]
}

// The calendar as a whole

test "the calendar's name and zones are kept, and its to-dos aren't" {
  zone = "BEGIN:VTIMEZONE\r\nTZID:X\r\nEND:VTIMEZONE\r\n"
  conversion = convert(
    "BEGIN:VCALENDAR\nPRODID:Old\nNAME:Team\n{zone}BEGIN:VTODO\nEND:VTODO\nEND:VCALENDAR",
    march,
  )
  expect conversion.calendar
    == "BEGIN:VCALENDAR\r\nVERSION:2.0\r\nPRODID:-//plaincal//EN\r\nNAME:Team\r\n{zone}END:VCALENDAR\r\n"
  expect conversion.left_out.map(component => component.name) == ["VTODO"]
}

test "lines that end in CR CR LF give the same calendar" {
  file = samples.calendar(["{mondays} EXDATE:20270111 ATTENDEE:mailto:ann@exa \tmple.com"])
  expect convert(file.replace("\n", "\r\n"), march).calendar == convert(file, march).calendar
}

test "a published or requested Gregorian calendar is converted, whatever the case" {
  top: List<Text> = [
    "method:{each("PUBLISH", "Request")}",
    "CALSCALE:{each("GREGORIAN", "gregorian")}",
  ]
  expect convert(samples.calendar([mondays], top), march).outcomes.size == 1

  other = each("METHOD:reply", "METHOD:", "METHOD:GREGORIAN", "calscale:Julian")
  expect convert(samples.calendar([mondays], top + [other]), march) fails ical.Problem {
    line: 4,
    ..,
  }
}

test "a notice of cancellation isn't turned into meetings" {
  expect convert("BEGIN:VCALENDAR\nMETHOD:CANCEL\nEND:VCALENDAR", march) fails ical.Problem {
    line: 2,
    ..,
  }
}

test "an event inside another isn't copied as if it were a reminder" {
  inner = "BEGIN:VEVENT UID:b DTSTART:20270105 RRULE:FREQ=MONTHLY END:VEVENT"
  expect converted(["{mondays} EXDATE:20270111 {inner}"]) fails ical.Problem { line: 8, .. }
}

test "a canceled meeting isn't brought back by a second definition of its zone" {
  zones = ["+0100", "+0200"].map(offset => {
    "BEGIN:VTIMEZONE TZID:X BEGIN:STANDARD DTSTART:19700101T000000"
      + " TZOFFSETFROM:{offset} TZOFFSETTO:{offset} END:STANDARD END:VTIMEZONE"
  })

  file = samples.calendar(["DTSTART;TZID=X:20270104T090000 EXDATE:20270104T080000Z"], zones)
  expect convert(file, march) fails ical.Problem { line: 10, .. }
}

test "a canceled day that's written with a time isn't taken for a meeting at midnight" {
  expect converted(["{mondays} EXDATE;VALUE=DATE:20270111T000000"]) fails ical.Problem {
    line: 7,
    ..,
  }
}

// The company's zone

fn in_zone(name: Str) -> Settings { Settings { ..march, zone: name } }

test "the company's zone reads each kind of exception of a floating series" {
  at = each(":20270118T080000Z", ";TZID=America/New_York:20270118T030000")
  for events in [
    ["{mondays} EXDATE@", "UID:b DTSTART:20270104"],
    ["UID:b DTSTART:20270104T100000 RDATE@", mondays],
    [mondays, "UID:a RECURRENCE-ID@ DTSTART:20270119T090000"],
    [mondays, "{onward}@ STATUS:CANCELLED"],
  ] {
    expect converted(events.map(event => event.replace("@", at)), in_zone("Europe/Berlin"))
      == converted(events.map(event => event.replace("@", ":20270118T090000")))
  }
}

test "the company's zone reads a time in UTC among floating ones that have no main event" {
  canceled = "UID:a RECURRENCE-ID:20270118T080000Z STATUS:CANCELLED SEQUENCE:1"
  expect converted([canceled, "{third} DTSTART:20270119T090000"], in_zone("Europe/Berlin"))
    .is_empty()
}

test "a time in the company's own zone cancels a floating meeting that the clocks skip" {
  main = "DTSTART:20270328T023000 EXDATE;TZID=Europe/Berlin:20270328T023000"
  expect converted([main], in_zone("Europe/Berlin")).is_empty()
}

test "the company's zone doesn't change the day of an exception that's clear without it" {
  at = each(":20270111T000000Z", ";TZID=Asia/Tokyo:20270111T000000")
  events: List<Text> = ["UID:a DTSTART:20270104 RRULE:FREQ=DAILY;COUNT=9 EXDATE{at}"]
  expect converted(events, in_zone("America/New_York")) == converted(events)
}

test "the company's zone is the calendar's own if it has one, and is refused only where it's needed" {
  name = each("Europe/Berlin", "Office")
  offset = each("-0300", "broken")
  zone = "BEGIN:VTIMEZONE TZID:{name} BEGIN:STANDARD DTSTART:19700101T000000"
    + " TZOFFSETFROM:{offset} TZOFFSETTO:{offset} END:STANDARD END:VTIMEZONE"
  clear = samples.calendar([mondays], [zone])
  expect convert(clear, in_zone(name)).calendar == convert(clear, march).calendar

  unclear = samples.calendar(["DTSTART:20270104T090000 EXDATE:20270104T120000Z"], [zone])
  if offset == "broken" {
    expect convert(unclear, in_zone(name)) fails ical.Problem { line: 6, .. }
  } else {
    expect convert(unclear, in_zone(name)).outcomes[0].entries.is_empty()
  }
}

test "the company's zone reads both ends of an added period" {
  (start, period, added) = each(
    ("20270104T090000", "20270120T080000Z/20270120T110000Z", "DTEND:20270120T120000"),
    ("20270104T090000", "20270120T090000/20270120T110000Z", "DTEND:20270120T120000"),
    ("20270104", "20270119T230000Z/20270121T230000Z", "DTEND;VALUE=DATE:20270122"),
    ("20270104", "20270120T000000Z/20270122T000000Z", "DTEND;VALUE=DATE:20270122"),
  )
  events: List<Text> = ["DTSTART:{start} RDATE;VALUE=PERIOD:{period}"]
  expect converted(events, in_zone("Europe/Berlin"))[1].ends_with(added)
  expect converted(events) fails ical.Problem {
    message: "RDATE has a time zone, but its series has none. Give one with --zone",
    ..,
  }
}

test "a floating series stays floating after a this and future edit that's read in the company's zone" {
  main = "UID:a DTSTART:20270315T090000 DURATION:PT1H RRULE:FREQ=WEEKLY"
  in_elm = "DTSTART:20270315T080000Z DTEND:20270315T090000Z LOCATION:Elm"
  expect converted([main, "{onward}:20270315T080000Z {in_elm}"], in_zone("Europe/Berlin")) == [
    "UID:a {in_elm}",
    "UID:a-2 DTSTART:20270322T090000 DTEND:20270322T100000 RRULE:FREQ=WEEKLY;COUNT=2 LOCATION:Elm",
  ]

  clear: List<Text> = [main, "{onward}:20270315T090000 {in_elm}"]
  expect converted(clear, in_zone("Europe/Berlin")) == converted(clear)
}

// UIDs

test "a new UID is never one that the old calendar has" {
  twice = "DTSTART:20270104T090000 RRULE:FREQ=DAILY;COUNT=2"
  expect converted(["UID:a {twice}", "UID:a-2 {twice}"]).map(event => event.cut(' ').0)
    == ["UID:a", "UID:a-2-new", "UID:a-2", "UID:a-2-2"]
}

fn stage_uids(events: [Text]) -> Text {
  converted(events, from_jan_18).map(event => event.cut(' ').0.trim_prefix("UID:")).join(" ")
}

test "an event keeps its UID if it's one entry, with no meeting outside the stage" {
  expect stage_uids(["UID:a DTSTART:20270331"]) == "a"
  expect stage_uids(["{mondays} EXDATE:20270104,20270111"]) == "a"
  expect stage_uids(["UID:a DTSTART:20270329 RRULE:FREQ=WEEKLY;COUNT=2 EXDATE:20270405"]) == "a"
  expect stage_uids(["UID:a DTSTART:20270104", "UID:a RECURRENCE-ID:20270104 DTSTART:20270119"])
    == "a"
}

test "every other entry of a stage has its first day in its UID" {
  expect stage_uids([mondays]) == "a-20270118"
  expect stage_uids(["UID:a DTSTART:20270329 RRULE:FREQ=WEEKLY"]) == "a-20270329"
  expect stage_uids(["UID:a DTSTART:20270119 RDATE:20270120"]) == "a-20270119 a-20270120"
}

test "entries that begin on one day are numbered in the order that they start" {
  expect converted(
    ["UID:a DTSTART:20270119T150000 RDATE:20270120T080000,20270119T090000,20270119T100000"],
    from_jan_18,
  )
    == [
      "UID:a-20270119 DTSTART:20270119T090000",
      "UID:a-20270119-2 DTSTART:20270119T100000",
      "UID:a-20270119-3 DTSTART:20270119T150000",
      "UID:a-20270120 DTSTART:20270120T080000",
    ]
}

test "a UID is taken even if its event is in another stage" {
  other = "DTSTART:{each("20270101", "20280101")}"
  expect stage_uids([mondays, "UID:a-20270118 {other}", "UID:a-20270118-new {other}"])
    == "a-20270118-new-new"
}

test "two stages share no UID, even if the old UIDs look like new ones" {
  names: List<Text> = ["a", "a-2", "a-20270301", "a-20270301-2", "a-20270302", "a-20270302-new"]
  dates = each(
    "DTSTART:20270301T090000",
    "DTSTART:20270302T090000",
    "DTSTART:20270301T090000 RRULE:FREQ=DAILY;BYHOUR=9,10",
  )
  hourly = each(names)
  events = names.map(name => {
    "UID:{name} {if name == hourly { "DTSTART:20270301T090000 RRULE:FREQ=HOURLY" } else { dates }}"
  })

  uids = (in_march(events, 1, 1) + in_march(events, 2, 2)).map(entry => entry.uid)
  expect Set.of(uids).size == uids.size
}

// A stage's meetings

test "the runs are the best for the stage's meetings alone" {
  // With the earlier meetings, January 18 could end a weekly run.
  dates = "UID:a DTSTART:20270104 RDATE:20270111,20270118,20270201,20270215"
  expect converted([dates], Settings { ..from_jan_18, max_interval: 2 }) == [
    "UID:a-20270118 DTSTART;VALUE=DATE:20270118 DTEND;VALUE=DATE:20270119"
      + " RRULE:FREQ=WEEKLY;INTERVAL=2;COUNT=3",
  ]
}

fn starts_in_march(events: [Text], first: Int, last: Int) -> List<Int> {
  starts = in_march(events, first, last).flat_map(entry => {
    List.filled_by(entry.count, n => entry.first.start.wall + n * runs.week)
  })

  starts.sorted()
}

// Nuuk's clocks skip from 23:00 on March 27 to midnight, so 23:30 then is 00:30 on the next day.
test "a meeting that two rules put on either side of midnight is in just one stage" {
  rules = each(
    "RRULE:FREQ=DAILY;BYHOUR=0;BYMINUTE=0,30 RRULE:FREQ=DAILY;BYHOUR=23;BYMINUTE=30",
    "RRULE:FREQ=DAILY;BYHOUR=23;BYMINUTE=30 RRULE:FREQ=DAILY;BYHOUR=0;BYMINUTE=0,30",
  )
  events: List<Text> = ["DTSTART;TZID=America/Nuuk:20270325T000000 {rules}"]
  split = each(25..30)
  expect starts_in_march(events, 25, split) + starts_in_march(events, split + 1, 30)
    == starts_in_march(events, 25, 30)
}

// Dropped properties

fn dropping(names: [Text]) -> Settings { Settings { ..march, dropped: Set.of(names) } }

test "a dropped property splits no series, whatever kind of edit has it" {
  id = each(third, "{onward}:20270118T090000")
  edited = "{id} DTSTART:20270118T090000 LOCATION:Oak{each("", " X-A:2", " x-a;B=c:1 X-A:1")}"
  expect converted(["{mondays} X-A:1", edited], dropping(["X-A"])) == [mondays]
}

test "edits that differ only in a dropped property make a run, even with no main event" {
  edits = ["18", "25"].map(day => {
    "UID:a RECURRENCE-ID:202701{day}T090000 DTSTART:202701{day}T090000 X-A:{day}"
  })

  expect converted(edits, dropping(["X-A"]))
    == ["UID:a DTSTART:20270118T090000 RRULE:FREQ=WEEKLY;COUNT=2"]
}

test "reminders and time zones keep a dropped property, and reminders still differ by it" {
  zone = "BEGIN:VTIMEZONE TZID:X COMMENT:Ours END:VTIMEZONE"
  alarm = "BEGIN:VALARM COMMENT:Soon END:VALARM"
  edited = "{third} DTSTART:20270118T090000 LOCATION:Oak {alarm.replace("Soon", "Now")}"
  file = samples.calendar(["{mondays} {alarm}", edited], [zone])
  expect convert(file, dropping(["COMMENT", "TZID", "VALARM", "BEGIN", "END"])).calendar
    == convert(file, march).calendar
}

test "an event with no UID gets the one that it would have had without the dropped property" {
  expect converted(["DTSTART:20270104 X-A:1"], dropping(["X-A"])) == converted(["DTSTART:20270104"])
  expect converted(["DTSTART:20270104 X-A:1", "DTSTART:20270104 X-A:2"], dropping(["X-A"])).size
    == 2
}

test "dropping STATUS brings back no canceled meeting" {
  canceled = "DTSTART:20270118T090000 LOCATION:Oak STATUS:CANCELLED"
  other = "{each(third, "{onward}:20270118T090000", "UID:b", "UID:a SEQUENCE:1")} {canceled}"
  expect converted(["{mondays} STATUS:CONFIRMED", other], dropping(["STATUS"]))
    == converted([mondays, other])
}

test "what says which meeting it is, when, where or with whom can't be dropped from an event" {
  line = each(
    "UID:a",
    "DTSTART:20270118T090000",
    "DTEND:20270118T100000",
    "DURATION:PT1H",
    "RRULE:FREQ=DAILY",
    "RDATE:20270119T090000",
    "EXDATE:20270118T090000",
    "EXRULE:FREQ=DAILY",
    "RECURRENCE-ID:20270118T090000",
    "LOCATION:Oak",
    "ATTENDEE:ann",
  )
  name: Text = line.cut(':').0
  event = if name == "DTSTART" { line } else { "DTSTART:20270118T090000 {line}" }
  expect converted([event], dropping([name])) fails details.Needed { name }
}

test "nor can a property that only the new calendar has" {
  (name, event) = each(
    ("UID", "DTSTART:20270104T090000"),
    ("DTEND", "DTSTART:20270104"),
    ("RRULE", "DTSTART:20270104T090000 RDATE:20270111T090000"),
    (
      "DURATION",
      "DTSTART;TZID=America/New_York:20270314T010000 DTEND:20270314T090000Z RRULE:FREQ=WEEKLY",
    ),
  )
  expect converted([event], dropping([name])) fails details.Needed { name }
}

test "such a name is no error if no event has it, though a reminder or a to-do does" {
  event = "UID:a DTSTART:20270104T090000 BEGIN:VALARM ATTENDEE:ann DURATION:PT5M END:VALARM"
  file = samples.calendar([event], ["BEGIN:VTODO LOCATION:Oak END:VTODO"])
  expect convert(file, dropping(["ATTENDEE", "DURATION", "EXDATE", "LOCATION", "RRULE"])).calendar
    == convert(file, march).calendar
}

// Versions, when properties are dropped

const same_third = "{third} DTSTART:20270118T090000 LOCATION:Oak"

test "a dropped SEQUENCE or DTSTAMP still says which version is newest" {
  newer = "{mondays} {each("SEQUENCE:1", "DTSTAMP:20260101T000000Z")}"
  older = "{mondays.replace("Oak", "Elm")} DTSTAMP:20250101T000000Z"
  expect converted([older, newer, older], dropping(["SEQUENCE", "DTSTAMP"])) == [mondays]
}

test "two versions that differ only in a dropped property are copies" {
  twice = each(mondays, same_third)
  events: List<Text> = [mondays, "{twice} STATUS:CONFIRMED", "{twice} STATUS:TENTATIVE"]
  expect converted(events, dropping(["STATUS"])) == [mondays]
  expect converted(events, dropping(["X-A"])) fails ical.Problem { .. }
}

test "dropping STATUS doesn't choose between a version that's canceled and one that isn't" {
  twice = each(mondays, same_third)
  (one, other) = each(("CONFIRMED", "CANCELLED"), ("CANCELLED", "CONFIRMED"))
  events: List<Text> = [mondays, "{twice} STATUS:{one}", "{twice} STATUS:{other}"]
  expect converted(events, dropping(["STATUS"])) fails ical.Problem { .. }
}
