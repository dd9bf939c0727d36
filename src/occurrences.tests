import time { Date }
import ./samples { berlin, january, mondays, moved, onward, slots_of }

test "an edit moves a meeting, across the end date too" {
  expect january([mondays, "{moved("0111", "0112")} LOCATION:Oak"]) == "04 12Oak 18 25 cut"
  expect january([mondays, moved("0301", "0129")]) == "04 11 18 25 29 cut"
  expect january(["{mondays};COUNT=2", moved("0111", "0202")]) == "04 cut"
  expect january([moved("0111", "0104"), moved("0104", "0111"), "{mondays};COUNT=2"]) == "04 11"
}

test "a rule or dates on an edit of one meeting are ignored" {
  copied = "RRULE:FREQ=DAILY EXDATE:20270118 RDATE:20270120"
  expect january(["{mondays};COUNT=3", "{moved("0111", "0112")} {copied}"]) == "04 12 18"
}

test "an edit of this and future meetings moves those that have no edit of their own" {
  to_oak = "{onward}:20270111T080000Z DTSTART;{berlin}:20270110T140000 LOCATION:Oak"
  expect january([mondays, to_oak, moved("0118", "0119")])
    == "04 10@140000Oak 19 24@140000Oak 31@140000Oak cut"
  expect january([mondays, "{onward}:20270118T080000Z DTSTART:20270120"]) == "04 11 20 27 cut"
}

test "an edit that keeps its own meeting's time and length keeps every meeting's" {
  // The clocks skip an hour on March 28.
  main = "DTSTART;{berlin}:20270327T0{each(1..=3)}3000 DURATION:PT1H RRULE:FREQ=DAILY;COUNT=4"
    + " RDATE;VALUE=PERIOD:20270329T120000Z/PT3H"
  zones = Zones.of(samples.parsed([main]))
  slots = slots_of([main])
  edited = each(slots)
  start_in_utc = LocalTime { wall: zones.instant(edited.start), clock: :utc }
  id = each(edited.start, start_in_utc).property(each("RECURRENCE-ID", onward)).content()
  same_times = edited.properties(false, zones).map(property => property.content()).join(" ")
  expect slots_of([main, "{id} {same_times} LOCATION:Elm"]) == slots
}

test "an edit can't move a meeting past the year 9999" {
  expect january([
    mondays,
    "{onward}:20270111T080000Z DTSTART:99991230T090000",
    moved("0125", "0126"),
  ]) fails Problem { message: "this moves a meeting past the year 9999", .. }
}

test "an edit of a meeting that the series doesn't have is pointed out" {
  expect january(["{mondays};COUNT=2", moved("0105", "0106")]) == "04 06 11 kept"
  expect january(["{mondays};COUNT=2", moved("0118", "0106")]) == "04 11 dropped"
  expect january([moved("0118", "0106")]) == "06"
}

test "a stray edit that's canceled isn't pointed out" {
  expect january(["{mondays};COUNT=2 EXDATE:20270105", moved("0105", "0106")]) == "04 11"
}

test "an edit that matches no meeting is refused just if it would move a later one" {
  // The series meets at 09:00, so each of these times names nothing.
  day = each(1, 4, 12, 24, 25, 27)
  named = "{onward};{berlin}:202701{day.zero_pad(2)}T120000"
  (start, is_moved) = each(("120000", false), ("090000", true))
  stray = "{named} DTSTART;{berlin}:202701{day.zero_pad(2)}T{start}"
  others = each(
    "SUMMARY:Sync",
    "EXDATE:20270104,20270111,20270118,20270125",
    "RDATE;{berlin}:20290101T090000",
  )
  events: List<Text> = [stray, "{mondays};COUNT=4 {others}"]
  from = each(none, Date { year: 2027, month: 1, day: 31 })

  if is_moved and (day < 25 or others.starts_with("RDATE")) {
    expect january(events, from) fails Problem { line: 2, .. }
  } else {
    expect january(events, from)
      == january([stray.replace(onward, "RECURRENCE-ID"), events[1]], from)
  }
}

const stray_move = "{onward}:20270112T080000Z DTSTART:20270113T080000Z"

test "a stray move is refused even if the later meetings are all canceled, or after the end date" {
  canceled = "{onward}:202701{each("04", "18")}T080000Z STATUS:CANCELLED"
  expect january([stray_move, mondays, canceled]) fails Problem { line: 2, .. }
  expect january([stray_move.replace("2027", "2029"), mondays]) fails Problem { line: 2, .. }
}

test "a stray move is refused if only its own meeting has a newer version, but not if all of it has" {
  newer = "20270112T080000Z DTSTART:20270112T080000Z SEQUENCE:1"
  expect january([stray_move, mondays, "RECURRENCE-ID:{newer}"]) fails Problem { line: 2, .. }
  expect january([stray_move, mondays, "{onward}:{newer}"]) == "04 11 12 18 25 cut kept"
}

test "a stray move is kept if other edits place all of the later meetings, or there's no series to move" {
  expect january([stray_move, "{mondays};COUNT=3", moved("0118", "0119")]) == "04 11 13 19 kept"
  expect january([stray_move, mondays, "{onward}:20270118T080000Z DTSTART:20270119T080000Z"])
    == "04 11 13 19 26 cut kept"
  expect january([stray_move, moved("0118", "0119")]) == "13@080000Z 19"
  expect january([stray_move, "{mondays} STATUS:CANCELLED"]) == ""
}
