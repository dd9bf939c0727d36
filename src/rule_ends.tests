import ./samples { floating, in_utc, january, mondays, onward, slots_of, wall_of }

test "UNTIL is included, as an instant, a local time or a date" {
  expect january(["{mondays};UNTIL={each("20270118T080000Z", "20270118T090000", "20270118")}"])
    == "04 11 18"
  expect january(["{mondays};UNTIL={each("20270118T075959Z", "20270118T085959", "20270117")}"])
    == "04 11"
}

// The clocks skip from 02:00 to 03:00, so 02:20 is a later instant than 03:00.
const across_gap = "DTSTART;TZID=Europe/Berlin:20270328T014000 RRULE:FREQ=MINUTELY"

test "a time that the clocks skip doesn't end a rule before its last meeting" {
  expect slots_of(["{across_gap};INTERVAL=40;UNTIL=20270328T010000Z"]).size == 2
}

test "wherever a rule is ended or edited around a skipped hour, it has every meeting up to there" {
  main = "{across_gap};INTERVAL={each(25, 40, 45)};COUNT=8"
  zones = Zones.of(samples.parsed([main]))
  slots = slots_of([main])
  at = each(0..slots.size)
  utc_time = in_utc(zones.instant(slots[at].start))
  expect slots_of(["{main};UNTIL={utc_time}"]) == slots[..at + 1]
  expect slots_of([main, "{onward}:{utc_time} STATUS:CANCELLED"]) == slots[..at]
  expect january([main, "RECURRENCE-ID:{utc_time} DTSTART:20270104"]) == "04 cut"
}

test "an UNTIL at the last second of a day in UTC means that date to a series with no zone" {
  start = each("20270116", "20270116T090000")
  expect january(["DTSTART:{start} RRULE:FREQ=DAILY;UNTIL=20270118T235959Z"]) == "16 17 18"
}

test "an all-day series that ends at Berlin's midnight, written in UTC, doesn't lose its last day" {
  expect january([
    "DTSTART;VALUE=DATE:20270104 RRULE:FREQ=WEEKLY;UNTIL=20270117T230000Z",
  ]) fails Problem {
    message: "this series has no time zone, so its UNTIL in UTC doesn't say if it meets on 2027-01-18."
      + " Give one with --zone",
    ..,
  }
}

test "whichever zone an UNTIL in UTC was worked out in, a series with none ends rightly or is refused" {
  (start, last) = each(("20270104", "20270118"), ("20270104T091500", "20270118T091500"))
  (seconds_before, wanted) = each((0, 3), (1, 2))
  offset = each(-24..=28) * 1800
  end = wall_of(last) - offset - seconds_before
  events: List<Text> = ["DTSTART:{start} RRULE:FREQ=WEEKLY;UNTIL={in_utc(end)}"]

  // No zone is over 14 hours ahead. A midnight is clear if it's on the same day in UTC.
  is_clear = (offset == 0 and seconds_before == 0)
    or offset + seconds_before > 14 * 3600
    or (start.size == 8 and if seconds_before == 0 { offset <= 0 } else { offset >= 0 })
  if is_clear {
    expect slots_of(events).size == wanted
  } else {
    expect slots_of(events) fails Problem { line: 2, .. }
  }
}

test "an all-day series ends on the company's day of its UNTIL, unless that looks like a midnight" {
  (company, offset) =
    each(("America/New_York", -18_000), ("Asia/Kathmandu", 20_700), ("Etc/GMT-14", 50_400))
  into_hour = each(1, 59, 60, 599, 600, 899, 900, 901, 1859, 2699, 2700, 3540)
  end = wall_of("20270118") + each(0..24) * 3600 + into_hour
  main = "DTSTART:20270116 RRULE:FREQ=DAILY;UNTIL="
  events: List<Text> = [main + in_utc(end)]

  // These are a midnight west of UTC, and the second before one east of it.
  hour = times.second_of_day(end) / 3600
  if (into_hour is 900 | 2700 and hour < 10) or (into_hour is 899 | 2699 and hour >= 12) {
    expect slots_of(events, each(none, company)) == slots_of(["{main}20270118"])
  } else {
    expect slots_of(events) fails Problem { line: 2, .. }
    expect slots_of(events, company) == slots_of([main + times.date_digits(end + offset)])
  }
}

test "the company's zone reads just the UNTILs that are refused without it, for every meeting" {
  (company, hours) = each(("Europe/Berlin", 1), ("Etc/GMT+12", -12), ("Etc/GMT-14", 14))
  (start, rule) = each(
    ("20270116", "FREQ=DAILY"),
    ("20270116T090000", "FREQ=DAILY"),
    ("20270116T090000", "FREQ=DAILY;BYHOUR=9,10"),
  )
  end = wall_of("20270118") + each(0..24) * 3600 - each(0, 1)
  main = "DTSTART:{start} RRULE:{rule};UNTIL="
  events: List<Text> = [main + in_utc(end)]
  wanted = slots_of(events) catch _ { slots_of([main + floating(end + hours * 3600)]) }

  expect slots_of(events, company) == wanted
}

test "looking for a canceled meeting doesn't have a series refused for its UNTIL" {
  main = "DTSTART:20270104 RRULE:FREQ=WEEKLY;UNTIL=20270124T230000Z EXDATE:20270126"
  expect january([main, "{onward}:20270111 STATUS:CANCELLED"]) == "04"
}
