import ./samples {
  berlin, daily, floating, in_utc, january, onward, refusal, series_of, slots_of, wall_of,
}
import ./slot { Slot }

test "an edit finds its meeting however the time is written" {
  id = each(
    ";TZID=Europe/Berlin:20270105T003000",
    ":20270104T233000Z",
    ":20270105T003000",
    ";TZID=America/New_York:20270104T183000",
    ";VALUE=DATE:20270105",
  )
  series = series_of([daily, "RECURRENCE-ID{id} DTSTART:20270109T100000Z"])
  expect series.edits[0].original.start == times.parse("20270105T003000", "Europe/Berlin")
}

test "however an all-day series' exception spells its zone, it names the right day or is refused" {
  (spelling, offset) = each(
    (":@Z", 0),
    (";TZID=UTC:@", 0),
    (";TZID=Europe/Berlin:@", 3600),
    (";TZID=Asia/Kathmandu:@", 20_700),
    (";TZID=America/New_York:@", -18_000),
  )
  (company, company_offset) = each(("Europe/Berlin", 3600), ("Pacific/Honolulu", -36_000))
  second = each(0, 1, 4 * 3600, 12 * 3600, 23 * 3600, day_seconds - 1)
  four_days = "DTSTART:20270108 RRULE:FREQ=DAILY;COUNT=4"
  calendars: List<List<Text>> = [
    ["DTSTART:20270104 RDATE@"],
    ["{four_days} EXDATE@"],
    [four_days, "RECURRENCE-ID@ DTSTART:20270120"],
    [four_days, "{onward}@ STATUS:CANCELLED"],
  ]
  events = each(calendars)

  wall = wall_of("20270110") + second
  written = spelling.replace("@", floating(wall))
  day = times.date_digits(if second == 0 { wall } else { wall - offset + company_offset })
  zoned = events.map(event => event.replace("@", written))
  by_date = slots_of(events.map(event => event.replace("@", ":{day}")))

  expect slots_of(zoned, company) == by_date
  if second == 0 {
    expect slots_of(zoned) == by_date
  } else {
    expect slots_of(zoned) fails Problem { .. }
  }
}

test "a cancellation counts or is refused, however it and the edit name their meeting" {
  spellings: List<Text> = [
    ";{berlin}:20270111T003000",
    ":20270111T003000",
    ";VALUE=DATE:20270111",
    ":20270110T233000Z",
  ]
  (edited, canceled) = (each(spellings), each(spellings))
  var events: List<Text> = [
    "RECURRENCE-ID{edited} DTSTART:20270112",
    "RECURRENCE-ID{canceled} STATUS:CANCELLED SEQUENCE:1",
  ]
  if each(false, true) { events.push("DTSTART;{berlin}:20270111T003000") }
  if each(false, true) { events.reverse() }

  // With no zone to go by, a time in UTC can only be compared with another.
  has_zone = events.any(event => event.contains(berlin))
  if has_zone or edited.ends_with("Z") == canceled.ends_with("Z") {
    expect january(events) == ""
  } else {
    expect january(events) fails Problem {
      message: "RECURRENCE-ID has a time zone, but its series has none. Give one with --zone",
      ..,
    }
  }
}

test "an all-day meeting is canceled by its midnight, even if its series isn't in the calendar" {
  expect january([
    "RECURRENCE-ID;VALUE=DATE:20270111 DTSTART;VALUE=DATE:20270111",
    "RECURRENCE-ID;{berlin}:20270111T000000 STATUS:CANCELLED SEQUENCE:1",
  ]) == ""
}

test "with no main event, a RECURRENCE-ID in an unknown zone is refused wherever it comes" {
  var events: List<Text> = [
    "RECURRENCE-ID{each(":20270104", ":20270104T100000", ":20270104T100000Z", ";TZID=UTC:20270118T100000")} DTSTART:20270104",
    "RECURRENCE-ID;TZID=Mars:20270111T100000 DTSTART:20270111",
  ]
  if each(false, true) { events.reverse() }
  expect refusal(events) == "RECURRENCE-ID is in the unknown time zone \"Mars\""
}

// 16:30 UTC on April 3 is the second 02:30 of April 4 in Sydney.
const second_pass = "DTSTART;TZID=Australia/Sydney:20270321T090000 RDATE:20270403T163000Z"

test "a meeting in the second pass of a repeated hour is canceled by its local date" {
  expect slots_of(["{second_pass} EXDATE:20270404"]).size == 1
}

test "a meeting in the second pass of a repeated hour is moved from its local time" {
  an_hour_later = "{onward}:20270321T090000 DTSTART;TZID=Australia/Sydney:20270321T100000"
  expect slots_of([second_pass, an_hour_later])[1].start
    == times.parse("20270404T033000", "Australia/Sydney")
}

test "around a change of the clocks, a date that's added in UTC is canceled and moved by its local time" {
  // These are when the clocks go back, and the zones' hours ahead of UTC until then.
  (name, change, hours) = each(
    ("Australia/Sydney", "20270403T160000Z", 11),
    ("America/Santiago", "20270404T030000Z", -3),
    ("Europe/Berlin", "20271031T010000Z", 2),
  )
  half_hours = each(-3..=3)
  instant = wall_of(change) + half_hours * 1800
  wall = instant + (hours - Int(half_hours >= 0)) * 3600
  utc_time = in_utc(instant)
  main = "DTSTART;TZID={name}:20270101T090000 RDATE:{utc_time},20271201T090000"
  slots = slots_of([main])

  days = each(-1..=1)
  skipped =
    LocalTime { wall: wall + days * day_seconds, clock: :all_day }.property("EXDATE").content()
  expect slots_of(["{main} {skipped}"]).has(slots[1]) == (days != 0)

  next_day = LocalTime { wall: wall + day_seconds, clock: :zoned(name) }
  a_day_later = each(
    "{onward}:20270101T090000 DTSTART;TZID={name}:20270102T090000",
    "{onward}:{utc_time} {next_day.property("DTSTART").content()}",
  )
  later = slots_of([main, a_day_later])
  expect later[1].start == next_day and later[2].start == times.parse("20271202T090000", name)

  in_elm = slots_of([main, "{onward}:{utc_time} DTSTART:{utc_time} LOCATION:Elm"])
  expect in_elm == [slots[0], Slot { ..slots[1], end_clock: slots[1].start.clock }, slots[2]]
}
