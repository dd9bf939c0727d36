import time { Date }
import ./ical { Problem }
import ./times { LocalTime, day_seconds }
import ./samples { floating, in_utc, jan_18, january, missed, slots_of, wall_of }

const berlin = "TZID=Europe/Berlin"
const mondays = "DTSTART;TZID=Europe/Berlin:20270104T090000 RRULE:FREQ=WEEKLY"
const onward = "RECURRENCE-ID;RANGE=THISANDFUTURE"

fn moved(from: Str, to: Str) -> Text {
  "RECURRENCE-ID:2027{from}T080000Z DTSTART;{berlin}:2027{to}T090000"
}

test "the end date is included, by the meeting's own clock" {
  expect january(["DTSTART;TZID=Pacific/Honolulu:20270130T230000 RRULE:FREQ=DAILY"])
    == "30@230000 31@230000 cut"
  expect january(["DTSTART:20270201T090000 RRULE:FREQ=DAILY"]) == "cut"
  expect january(["DTSTART:20270201T090000"]) == "20270201"
}

test "UNTIL is included, as an instant, a local time or a date" {
  expect january(["{mondays};UNTIL={each("20270118T080000Z", "20270118T090000", "20270118")}"])
    == "04 11 18"
  expect january(["{mondays};UNTIL={each("20270118T075959Z", "20270118T085959", "20270117")}"])
    == "04 11"
}

test "a series is cut short only if it really has a later meeting" {
  expect january(["{mondays};COUNT=4"]) == "04 11 18 25"
  expect january(["{mondays};COUNT=5 EXDATE:20270201"]) == "04 11 18 25"
  expect january(["{mondays};COUNT=6 EXDATE:20270201"]) == "04 11 18 25 cut"
  expect january(["{mondays};COUNT=2 RDATE:20290101"]) == "04 11 cut"
}

test "added dates and second rules join in, and nothing is doubled" {
  expect january(["{mondays};COUNT=2 RDATE:20270111T080000Z,20270102T110000Z RDATE:20270120"])
    == "02@120000 04 11 20"
  expect january(["{mondays};COUNT=2 RRULE:FREQ=DAILY;COUNT=2"]) == "04 05 11"
}

test "a skipped date still counts toward COUNT, and may be the first" {
  expect january(["{mondays};COUNT=4 EXDATE:20270104T080000Z EXDATE;{berlin}:20270118T090000"])
    == "11 25"
}

test "an edit moves a meeting, across the end date too" {
  expect january([mondays, "{moved("0111", "0112")} LOCATION:Oak"]) == "04 12Oak 18 25 cut"
  expect january([mondays, moved("0301", "0129")]) == "04 11 18 25 29 cut"
  expect january(["{mondays};COUNT=2", moved("0111", "0202")]) == "04 cut"
  expect january([moved("0111", "0104"), moved("0104", "0111"), "{mondays};COUNT=2"]) == "04 11"
}

test "a canceled meeting stays away, even if it was also added or edited" {
  three = "{mondays};COUNT=3 RDATE:20270111T080000Z"
  edit_it = moved("0111", "0112")
  expect january(["{three} EXDATE:{each("20270111", "20270111T080000Z")}", edit_it]) == "04 18"
  expect january([three, "RECURRENCE-ID:20270111 STATUS:CANCELLED"]) == "04 18"
  expect january([three, "{edit_it} STATUS:cancelled SEQUENCE:1", edit_it]) == "04 18"
  expect january(["{three} STATUS:CANCELLED", edit_it]) == ""
  expect january([mondays, "{onward}:20270111 STATUS:CANCELLED", moved("0118", "0105")]) == "04"
}

test "a bare date cancels all of its day, in a cancellation of this and future meetings too" {
  twice_a_day = "DTSTART:20270104T090000 RRULE:FREQ=DAILY;BYHOUR=7,9"
  expect january([twice_a_day, "{onward}:20270106 STATUS:CANCELLED"]) == "04 05@070000 05"
}

test "of two cancellations of this and future meetings, the earlier one counts" {
  (first, second) = each(("0111", "0125"), ("0125", "0111"))
  expect january([
    mondays,
    "{onward}:2027{first}T080000Z STATUS:CANCELLED",
    "{onward}:2027{second}T080000Z STATUS:CANCELLED",
  ]) == "04"
}

test "an edit of this and future meetings moves those that have no edit of their own" {
  to_oak = "{onward}:20270111T080000Z DTSTART;{berlin}:20270110T140000 LOCATION:Oak"
  expect january([mondays, to_oak, moved("0118", "0119")])
    == "04 10@140000Oak 19 24@140000Oak 31@140000Oak cut"
  expect january([mondays, "{onward}:20270118T080000Z DTSTART:20270120"]) == "04 11 20 27 cut"
}

test "an edit of a meeting that the series doesn't have is pointed out" {
  expect january(["{mondays};COUNT=2", moved("0105", "0106")]) == "04 06 11 kept"
  expect january(["{mondays};COUNT=2", moved("0118", "0106")]) == "04 11 dropped"
  expect january([moved("0118", "0106")]) == "06"
}

test "an all-day series ignores times of day" {
  expect january([
    "DTSTART:20270101 RRULE:FREQ=DAILY;COUNT=3;BYHOUR=5 EXDATE;{berlin}:20270102T000000",
  ]) == "01 03"
}

test "an edit can't move a meeting past the year 9999" {
  expect january([
    mondays,
    "{onward}:20270111T080000Z DTSTART:99991230T090000",
    moved("0125", "0126"),
  ]) fails Problem { message: "this moves a meeting past the year 9999", .. }
}

test "a rule or dates on an edit of one meeting are ignored" {
  copied = "RRULE:FREQ=DAILY EXDATE:20270118 RDATE:20270120"
  expect january(["{mondays};COUNT=3", "{moved("0111", "0112")} {copied}"]) == "04 12 18"
}

test "a status may be spelled the American way" {
  expect january(["{mondays};COUNT=2", "RECURRENCE-ID:20270111 STATUS:Canceled"]) == "04"
}

test "a stray edit that's canceled isn't pointed out" {
  expect january(["{mondays};COUNT=2 EXDATE:20270105", moved("0105", "0106")]) == "04 11"
}

test "an all-day series ignores minutes and seconds too" {
  expect january(["DTSTART:20270101 RRULE:FREQ=DAILY;COUNT=3;{each("BYMINUTE", "BYSECOND")}=1,2"])
    == "01 02 03"
}

test "a newer event for one meeting doesn't bring back the later ones that were canceled with it" {
  canceled = "{onward}:20270111T080000Z STATUS:CANCELLED"
  newer = "{moved("0111", "0112")} SEQUENCE:1"
  expect january([mondays, canceled, "{newer} STATUS:CANCELLED"]) == "04"
  expect january([mondays, canceled, newer]) == "04 12"
}

test "a newer event for one meeting doesn't bring back the rest of a canceled day" {
  twice_a_day = "{mondays};BYHOUR=9,15;COUNT=4"
  canceled = "RECURRENCE-ID:20270111 STATUS:CANCELLED"
  newer = "{moved("0111", "0112")} SEQUENCE:1"
  expect january([twice_a_day, canceled, "{newer} STATUS:CANCELLED"]) == "04 04@150000"
  expect january([twice_a_day, canceled, newer]) == "04 04@150000 12"
}

test "a newer event for one meeting doesn't send the later ones back to their old room" {
  to_oak = "{onward}:20270111T080000Z DTSTART:20270111T080000Z LOCATION:Oak"
  newer = "{moved("0111", "0112")} SEQUENCE:1"
  expect january([mondays, to_oak, "{newer} STATUS:CANCELLED"]) == "04 18Oak 25Oak cut"
  expect january([mondays, to_oak, newer]) == "04 12 18Oak 25Oak cut"
}

test "a newer event that reaches as far replaces all of an older one" {
  to_oak = "DTSTART:20270111T080000Z LOCATION:Oak SEQUENCE:1"
  id = "{onward}:20270111T080000Z"
  expect january([mondays, "{id} STATUS:CANCELLED", "{id} {to_oak}"]) == "04 11Oak 18Oak 25Oak cut"

  day = "RECURRENCE-ID:20270111"
  expect january(["{mondays};BYHOUR=9,15;COUNT=4", "{day} STATUS:CANCELLED", "{day} {to_oak}"])
    == "04 04@150000 11Oak 11@150000"
}

test "an all-day meeting is canceled by its midnight, even if its series isn't in the calendar" {
  expect january([
    "RECURRENCE-ID;VALUE=DATE:20270111 DTSTART;VALUE=DATE:20270111",
    "RECURRENCE-ID;{berlin}:20270111T000000 STATUS:CANCELLED SEQUENCE:1",
  ]) == ""
}

test "a cancellation counts or is refused, however it and the edit name their meeting" {
  spellings: List<Text> = [
    ";{berlin}:20270111T003000",
    ":20270111T003000",
    ";VALUE=DATE:20270111",
    ":20270110T233000Z",
  ]
  (edited, canceled) = (each(spellings), each(spellings))
  var events: List<Text> = [
    "RECURRENCE-ID{edited} DTSTART:20270112",
    "RECURRENCE-ID{canceled} STATUS:CANCELLED SEQUENCE:1",
  ]
  if each(false, true) { events.push("DTSTART;{berlin}:20270111T003000") }
  if each(false, true) { events.reverse() }

  // With no zone to go by, a time in UTC can only be compared with another.
  has_zone = events.any(event => event.contains(berlin))
  if has_zone or edited.ends_with("Z") == canceled.ends_with("Z") {
    expect january(events) == ""
  } else {
    expect january(events) fails Problem {
      message: "RECURRENCE-ID has a time zone, but its series has none. Give one with --zone",
      ..,
    }
  }
}

test "an edit that keeps its own meeting's time and length keeps every meeting's" {
  // The clocks skip an hour on March 28.
  main = "DTSTART;{berlin}:20270327T0{each(1..=3)}3000 DURATION:PT1H RRULE:FREQ=DAILY;COUNT=4"
    + " RDATE;VALUE=PERIOD:20270329T120000Z/PT3H"
  zones = Zones.of(samples.parsed([main]))
  slots = slots_of([main])
  edited = each(slots)
  start_in_utc = LocalTime { wall: zones.instant(edited.start), clock: :utc }
  id = each(edited.start, start_in_utc).property(each("RECURRENCE-ID", onward)).content()
  same_times = edited.properties(false, zones).map(property => property.content()).join(" ")
  expect slots_of([main, "{id} {same_times} LOCATION:Elm"]) == slots
}

// 16:30 UTC on April 3 is the second 02:30 of April 4 in Sydney.
const second_pass = "DTSTART;TZID=Australia/Sydney:20270321T090000 RDATE:20270403T163000Z"

test "a meeting in the second pass of a repeated hour is canceled by its local date" {
  expect slots_of(["{second_pass} EXDATE:20270404"]).size == 1
}

test "a meeting in the second pass of a repeated hour is moved from its local time" {
  an_hour_later = "{onward}:20270321T090000 DTSTART;TZID=Australia/Sydney:20270321T100000"
  expect slots_of([second_pass, an_hour_later])[1].start
    == times.parse("20270404T033000", "Australia/Sydney")
}

test "around a change of the clocks, a date that's added in UTC is canceled and moved by its local time" {
  // These are when the clocks go back, and the zones' hours ahead of UTC until then.
  (name, change, hours) = each(
    ("Australia/Sydney", "20270403T160000Z", 11),
    ("America/Santiago", "20270404T030000Z", -3),
    ("Europe/Berlin", "20271031T010000Z", 2),
  )
  half_hours = each(-3..=3)
  instant = wall_of(change) + half_hours * 1800
  wall = instant + (hours - Int(half_hours >= 0)) * 3600
  utc_time = in_utc(instant)
  main = "DTSTART;TZID={name}:20270101T090000 RDATE:{utc_time},20271201T090000"
  slots = slots_of([main])

  days = each(-1..=1)
  skipped =
    LocalTime { wall: wall + days * day_seconds, clock: :all_day }.property("EXDATE").content()
  expect slots_of(["{main} {skipped}"]).has(slots[1]) == (days != 0)

  next_day = LocalTime { wall: wall + day_seconds, clock: :zoned(name) }
  a_day_later = each(
    "{onward}:20270101T090000 DTSTART;TZID={name}:20270102T090000",
    "{onward}:{utc_time} {next_day.property("DTSTART").content()}",
  )
  later = slots_of([main, a_day_later])
  expect later[1].start == next_day and later[2].start == times.parse("20271202T090000", name)

  in_elm = slots_of([main, "{onward}:{utc_time} DTSTART:{utc_time} LOCATION:Elm"])
  expect in_elm == [slots[0], Slot { ..slots[1], end_clock: slots[1].start.clock }, slots[2]]
}

// The clocks skip from 02:00 to 03:00, so 02:20 is a later instant than 03:00.
const across_gap = "DTSTART;TZID=Europe/Berlin:20270328T014000 RRULE:FREQ=MINUTELY"

test "a time that the clocks skip doesn't end a rule before its last meeting" {
  expect slots_of(["{across_gap};INTERVAL=40;UNTIL=20270328T010000Z"]).size == 2
}

test "wherever a rule is ended or edited around a skipped hour, it has every meeting up to there" {
  main = "{across_gap};INTERVAL={each(25, 40, 45)};COUNT=8"
  zones = Zones.of(samples.parsed([main]))
  slots = slots_of([main])
  at = each(0..slots.size)
  utc_time = in_utc(zones.instant(slots[at].start))
  expect slots_of(["{main};UNTIL={utc_time}"]) == slots[..at + 1]
  expect slots_of([main, "{onward}:{utc_time} STATUS:CANCELLED"]) == slots[..at]
  expect january([main, "RECURRENCE-ID:{utc_time} DTSTART:20270104"]) == "04 cut"
}

test "an all-day series that ends at Berlin's midnight, written in UTC, doesn't lose its last day" {
  expect january([
    "DTSTART;VALUE=DATE:20270104 RRULE:FREQ=WEEKLY;UNTIL=20270117T230000Z",
  ]) fails Problem {
    message: "this series has no time zone, so its UNTIL in UTC doesn't say if it meets on 2027-01-18."
      + " Give one with --zone",
    ..,
  }
}

test "whichever zone an UNTIL in UTC was worked out in, a series with none ends rightly or is refused" {
  (start, last) = each(("20270104", "20270118"), ("20270104T091500", "20270118T091500"))
  (seconds_before, wanted) = each((0, 3), (1, 2))
  offset = each(-24..=28) * 1800
  end = wall_of(last) - offset - seconds_before
  events: List<Text> = ["DTSTART:{start} RRULE:FREQ=WEEKLY;UNTIL={in_utc(end)}"]

  // No zone is over 14 hours ahead. A midnight is clear if it's on the same day in UTC.
  is_clear = (offset == 0 and seconds_before == 0)
    or offset + seconds_before > 14 * 3600
    or (start.size == 8 and if seconds_before == 0 { offset <= 0 } else { offset >= 0 })
  if is_clear {
    expect slots_of(events).size == wanted
  } else {
    expect slots_of(events) fails Problem { line: 2, .. }
  }
}

test "an UNTIL at the last second of a day in UTC means that date to a series with no zone" {
  start = each("20270116", "20270116T090000")
  expect january(["DTSTART:{start} RRULE:FREQ=DAILY;UNTIL=20270118T235959Z"]) == "16 17 18"
}

test "each value of an EXDATE that names no meeting is pointed out, by the series' day" {
  expect missed(["{mondays} EXDATE:20270111T230000Z,20270118,20270105 EXDATE:20270105"])
    == "12:5 5:5 5:6"
  expect missed(["{mondays};{each("COUNT=2", "UNTIL=20270118T075959Z")} EXDATE:20270118"]) == "18:5"
  expect missed(["{mondays} EXDATE:20270131T225959Z,20270131T230000Z,20270202"]) == "31:5"
  expect missed(["DTSTART:20270104 EXDATE:20270105"]) == "5:4"
}

test "a cancellation names a meeting by its original time, and may name an extra one" {
  expect missed(["{mondays} EXDATE:20270111", moved("0111", "0112")]) == ""
  expect missed(["{mondays} EXDATE:20270112", moved("0111", "0112")]) == "12:5"

  skipped = "EXDATE:{each("20270120", "20270120T080000Z")}"
  expect missed(["{mondays} {skipped} RDATE:20270120"]) == ""
  expect missed(["{mondays} {skipped}", moved("0120", "0121")]) == ""
  expect missed(["{mondays};COUNT=2 {skipped}", moved("0120", "0121")]) == "20:5"
}

test "a meeting may be canceled twice, or after the rest are canceled or moved past the end date" {
  rest = "{onward}:20270111T080000Z {each("STATUS:CANCELLED", "DTSTART:20270301T080000Z")}"
  skipped = "EXDATE:20270104,20270104T080000Z,20270125,20270125T080000Z,20270125T090000Z,20270126"
  expect missed(["{mondays} {skipped}", rest]) == "25:5 26:5"
}

test "looking for a canceled meeting doesn't have a series refused for its UNTIL" {
  main = "DTSTART:20270104 RRULE:FREQ=WEEKLY;UNTIL=20270124T230000Z EXDATE:20270126"
  expect january([main, "{onward}:20270111 STATUS:CANCELLED"]) == "04"
}

test "a replaced cancellation isn't pointed out, nor one of a series that's canceled or absent" {
  id = "RECURRENCE-ID:20270112T080000Z"
  wrong = "{id} STATUS:CANCELLED"
  expect missed([mondays, wrong, "{wrong} SEQUENCE:1"]) == "12:10"
  expect missed(["{mondays};COUNT=2", wrong, "{moved("0112", "0113")} SEQUENCE:1"]) == ""
  expect missed(["{mondays} EXDATE:20270112", "{mondays} SEQUENCE:1"]) == ""
  expect missed(["{mondays} EXDATE:20270112 STATUS:CANCELLED", wrong]) == ""
  expect missed([moved("0111", "0111"), wrong]) == ""
}

test "an edit that a cancellation has replaced isn't an extra meeting for it to name" {
  canceled = "RECURRENCE-ID:20270112T080000Z STATUS:CANCELLED SEQUENCE:1"
  expect missed([canceled, mondays, moved("0112", "0113")]) == "12:2"
}

test "the company's zone reads just the UNTILs that are refused without it, for every meeting" {
  (company, hours) = each(("Europe/Berlin", 1), ("Etc/GMT+12", -12), ("Etc/GMT-14", 14))
  (start, rule) = each(
    ("20270116", "FREQ=DAILY"),
    ("20270116T090000", "FREQ=DAILY"),
    ("20270116T090000", "FREQ=DAILY;BYHOUR=9,10"),
  )
  end = wall_of("20270118") + each(0..24) * 3600 - each(0, 1)
  main = "DTSTART:{start} RRULE:{rule};UNTIL="
  events: List<Text> = [main + in_utc(end)]
  wanted = slots_of(events) catch _ { slots_of([main + floating(end + hours * 3600)]) }

  expect slots_of(events, company) == wanted
}

test "a stage has both its first day and its last, by each meeting's own clock" {
  zone = each("Pacific/Honolulu", "Pacific/Kiritimati")
  edges = "RDATE;TZID={zone}:20270118T000000,20270131T235959,20270201T000000"
  expect january(["DTSTART;TZID={zone}:20270117T235959 {edges}"], jan_18)
    == "18@000000 31@235959 cut"
}

test "a stage leaves out one-off appointments on either side" {
  expect january(["DTSTART:20270117T090000"], jan_18) == ""
  expect january(["DTSTART:20270118T090000"], jan_18) == "18"
  expect january(["DTSTART:20270201T090000"], jan_18) == "cut"
}

test "a meeting may be moved into a stage, or out of it" {
  expect january([mondays, moved("0104", "0120"), moved("0118", "0115")], jan_18) == "20 25 cut"
  expect january([moved("0104", "0120"), moved("0118", "0115")], jan_18) == "20"
}

test "history still counts in a stage" {
  expect january(["{mondays};COUNT=3"], jan_18) == "18"
  to_oak = "{onward}:20270104T080000Z DTSTART;{berlin}:20270105T090000 LOCATION:Oak"
  expect january([mondays, to_oak], jan_18) == "19Oak 26Oak cut"
  expect january([mondays, "{onward}:20270111 STATUS:CANCELLED"], jan_18) == ""

  unclear = "DTSTART:20270104 RRULE:FREQ=WEEKLY;UNTIL=20270110T230000Z"
  expect january([unclear], jan_18) fails Problem { line: 2, .. }
}

test "a missed cancellation is only pointed out in the stage that has its day" {
  skipped = "EXDATE:20270117T225959Z,20270117T230000Z,20270131,20270202"
  expect missed(["{mondays} {skipped}"], jan_18) == "18:5 31:5"
}

test "however an all-day series' exception spells its zone, it names the right day or is refused" {
  (spelling, offset) = each(
    (":@Z", 0),
    (";TZID=UTC:@", 0),
    (";TZID=Europe/Berlin:@", 3600),
    (";TZID=Asia/Kathmandu:@", 20_700),
    (";TZID=America/New_York:@", -18_000),
  )
  (company, company_offset) = each(("Europe/Berlin", 3600), ("Pacific/Honolulu", -36_000))
  second = each(0, 1, 4 * 3600, 12 * 3600, 23 * 3600, day_seconds - 1)
  daily = "DTSTART:20270108 RRULE:FREQ=DAILY;COUNT=4"
  calendars: List<List<Text>> = [
    ["DTSTART:20270104 RDATE@"],
    ["{daily} EXDATE@"],
    [daily, "RECURRENCE-ID@ DTSTART:20270120"],
    [daily, "{onward}@ STATUS:CANCELLED"],
  ]
  events = each(calendars)

  wall = wall_of("20270110") + second
  written = spelling.replace("@", floating(wall))
  day = times.date_digits(if second == 0 { wall } else { wall - offset + company_offset })
  zoned = events.map(event => event.replace("@", written))
  by_date = slots_of(events.map(event => event.replace("@", ":{day}")))

  expect slots_of(zoned, company) == by_date
  if second == 0 {
    expect slots_of(zoned) == by_date
  } else {
    expect slots_of(zoned) fails Problem { .. }
  }
}

test "an edit that matches no meeting is refused just if it would move a later one" {
  // The series meets at 09:00, so each of these times names nothing.
  day = each(1, 4, 12, 24, 25, 27)
  named = "{onward};{berlin}:202701{day.zero_pad(2)}T120000"
  (start, is_moved) = each(("120000", false), ("090000", true))
  stray = "{named} DTSTART;{berlin}:202701{day.zero_pad(2)}T{start}"
  others = each(
    "SUMMARY:Sync",
    "EXDATE:20270104,20270111,20270118,20270125",
    "RDATE;{berlin}:20290101T090000",
  )
  events: List<Text> = [stray, "{mondays};COUNT=4 {others}"]
  from = each(none, Date { year: 2027, month: 1, day: 31 })

  if is_moved and (day < 25 or others.starts_with("RDATE")) {
    expect january(events, from) fails Problem { line: 2, .. }
  } else {
    expect january(events, from)
      == january([stray.replace(onward, "RECURRENCE-ID"), events[1]], from)
  }
}

const stray_move = "{onward}:20270112T080000Z DTSTART:20270113T080000Z"

test "a stray move is refused even if the later meetings are all canceled, or after the end date" {
  canceled = "{onward}:202701{each("04", "18")}T080000Z STATUS:CANCELLED"
  expect january([stray_move, mondays, canceled]) fails Problem { line: 2, .. }
  expect january([stray_move.replace("2027", "2029"), mondays]) fails Problem { line: 2, .. }
}

test "a stray move is refused if only its own meeting has a newer version, but not if all of it has" {
  newer = "20270112T080000Z DTSTART:20270112T080000Z SEQUENCE:1"
  expect january([stray_move, mondays, "RECURRENCE-ID:{newer}"]) fails Problem { line: 2, .. }
  expect january([stray_move, mondays, "{onward}:{newer}"]) == "04 11 12 18 25 cut kept"
}

test "a stray move is kept if other edits place all of the later meetings, or there's no series to move" {
  expect january([stray_move, "{mondays};COUNT=3", moved("0118", "0119")]) == "04 11 13 19 kept"
  expect january([stray_move, mondays, "{onward}:20270118T080000Z DTSTART:20270119T080000Z"])
    == "04 11 13 19 26 cut kept"
  expect january([stray_move, moved("0118", "0119")]) == "13@080000Z 19"
  expect january([stray_move, "{mondays} STATUS:CANCELLED"]) == ""
}

test "an all-day series ends on the company's day of its UNTIL, unless that looks like a midnight" {
  (company, offset) =
    each(("America/New_York", -18_000), ("Asia/Kathmandu", 20_700), ("Etc/GMT-14", 50_400))
  into_hour = each(1, 59, 60, 599, 600, 899, 900, 901, 1859, 2699, 2700, 3540)
  end = wall_of("20270118") + each(0..24) * 3600 + into_hour
  main = "DTSTART:20270116 RRULE:FREQ=DAILY;UNTIL="
  events: List<Text> = [main + in_utc(end)]

  // These are a midnight west of UTC, and the second before one east of it.
  hour = times.second_of_day(end) / 3600
  if (into_hour is 900 | 2700 and hour < 10) or (into_hour is 899 | 2699 and hour >= 12) {
    expect slots_of(events, each(none, company)) == slots_of(["{main}20270118"])
  } else {
    expect slots_of(events) fails Problem { line: 2, .. }
    expect slots_of(events, company) == slots_of([main + times.date_digits(end + offset)])
  }
}
