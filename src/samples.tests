// Builds small calendars for the tests, and expands them. An event is written on one line, with
// spaces between its properties, and a tilde for a space inside one.
import time { Date }
import ./expansion { Expansion }
import ./ical { Component }
import ./occurrences
import ./series { Series }
import ./slot { Slot }
import ./stage { Stage }
import ./times { LocalTime, Wall }
import ./zones { Zones }

pub const berlin = "TZID=Europe/Berlin"
pub const mondays = "DTSTART;TZID=Europe/Berlin:20270104T090000 RRULE:FREQ=WEEKLY"
pub const onward = "RECURRENCE-ID;RANGE=THISANDFUTURE"
pub const daily = "DTSTART;TZID=Europe/Berlin:20270104T003000 RRULE:FREQ=DAILY"

// Moves one of `mondays`. The days are in 2027, as in 0118.
pub fn moved(from: Str, to: Str) -> Text {
  "RECURRENCE-ID:2027{from}T080000Z DTSTART;{berlin}:2027{to}T090000"
}

pub fn calendar(events: [Text], heading: [Text] = []) -> Text {
  top = heading.map(line => "{line} ").join("")
  body = events.map(event => "BEGIN:VEVENT {event} END:VEVENT ").join("")
  "BEGIN:VCALENDAR {top}{body}END:VCALENDAR ".replace(" ", "\r\n").replace("~", " ")
}

pub fn parsed(events: [Text]) -> Component { ical.parse(calendar(events)) }

pub fn wall_of(text: Str) -> Wall { (times.parse(text) else panic("a time")).wall }
pub fn in_utc(wall: Wall) -> Text { LocalTime { wall, clock: :utc }.text() }
pub fn floating(wall: Wall) -> Text { LocalTime { wall, clock: :floating }.text() }

pub fn series_of(events: [Text], dropped: [Text] = []) -> Series {
  old_calendar = parsed(events)
  series.read(old_calendar.children, Zones.of(old_calendar), Set.of(dropped))
}

// Returns the lines of the events that have a newer version.
pub fn outdated(events: [Text], dropped: [Text] = []) -> List<Int> {
  series_of(events, dropped).notes
    .filter_map(note => if note is :outdated(line) { line } else { none })
}

pub fn refusal(events: [Text], dropped: [Text] = []) -> Text {
  _ = series_of(events, dropped) catch problem { return problem.message }
  "accepted"
}

pub const jan_18 = Date { year: 2027, month: 1, day: 18 }
pub const jan_31 = Date { year: 2027, month: 1, day: 31 }
const dec_31 = Date { year: 2027, month: 12, day: 31 }

// Reads the events as one series, and expands that.
fn expanded(events: [Text], stage: Stage, company: Text? = none) -> (Series, Expansion) {
  old_calendar = parsed(events)
  zones = Zones.with_company(old_calendar, company)
  read = series.read(old_calendar.children, zones)
  (read, expansion.expand(read, stage, zones))
}

// Shows the meetings up to January 31, 2027 as DAY@TIME and their rooms, and then any remarks.
pub fn january(events: [Text], from: Date? = none) -> Text {
  (read, found) = expanded(events, Stage { from, until: jan_31 })
  var words = found.occurrences.sorted_by(one => one.slot.start.wall).map(one => {
    start = one.slot.start.text().trim_prefix("202701").replace("T", "@")
    room = occurrences.source(read, one.edit_index).optional("LOCATION")?.value else ""
    start.trim_suffix("@090000") + room
  })

  if found.next_day is not none { words.push("cut") }
  for note in found.notes {
    if note is :extra_edit(_) { words.push("kept") }
    if note is :edit_after_end(_) { words.push("dropped") }
  }

  words.join(" ")
}

// Shows the cancellations up to January 31, 2027 that name no meeting, as DAY:LINE.
pub fn missed(events: [Text], from: Date? = none) -> Text {
  (_, found) = expanded(events, Stage { from, until: jan_31 })
  found.notes
    .filter_map(note => if note is :unmatched(cancellation) { cancellation } else { none })
    .map(cancellation => "{Date.from_day_number(cancellation.day).day}:{cancellation.line}")
    .join(" ")
}

// Returns the meetings up to the end of 2027, in the order that their series first had them.
pub fn slots_of(events: [Text], company: Text? = none) -> List<Slot> {
  (_, found) = expanded(events, Stage { until: dec_31 }, company)
  found.occurrences.sorted_by(one => one.original.instant).map(one => one.slot)
}
