// Turns the old calendar into the new one, a series at a time.
import time { Date }
import ./details
import ./expansion { Occurrence, Stray }
import ./ical { Component, Property }
import ./runs { Meeting }
import ./series { Series }
import ./slot { Slot }
import ./times { LocalTime, Wall }
import ./zones { Zones }

pub data Settings { until: Date, max_interval: Int = 1 } where max_interval >= 1

// An event of the new calendar. It's a weekly series if `count` is more than 1.
pub data Entry { uid: Text, first: Slot, interval: Int, count: Int }

// What became of one series or appointment of the old calendar.
pub data Outcome {
  uid: Text,
  title: Text,
  entries: List<Entry>,
  is_cut_short: Bool,
  strays: List<Stray>,
  outdated: List<Int>,
}

// `left_out` has the components that aren't events or time zones, such as to-dos.
pub data Conversion { calendar: Text, outcomes: List<Outcome>, left_out: List<Component> }

pub fn convert(file: [u8], settings: Settings) -> Conversion {
  calendar = ical.parse(file)
  for method in calendar.all("METHOD") {
    if method.value.trim().equals_no_case_ascii("CANCEL") {
      fail method.problem("says that this is a notice of cancellation, and not a calendar")
    }
  }

  zones = Zones.of(calendar)
  groups = series.group(calendar)
  var writer = Writer { uids: Set.of(groups.keys()) }, outcomes = List<Outcome>()
  writer.begin(calendar)
  for uid, events in groups {
    outcomes.push(writer.add_series(uid, events, settings, zones))
  }

  writer.text.add("END:VCALENDAR\r\n")

  left_out = calendar.children.filter(child => child.name is not "VEVENT" | "VTIMEZONE")
  Conversion { calendar: take writer.text, outcomes, left_out }
}

// `uids` has those of the old calendar, and the ones that have been made up so far.
data Writer { text: Text = "", uids: Set<Text> }

fn Writer.begin(edit self, old_calendar: Component) {
  @text.add("BEGIN:VCALENDAR\r\nVERSION:2.0\r\nPRODID:-//plaincal//EN\r\n")
  for property in old_calendar.properties {
    if property.name is not "VERSION" | "PRODID" { property.write(edit @text) }
  }

  for child in old_calendar.children {
    if child.name == "VTIMEZONE" { child.write(edit @text) }
  }
}

fn Writer.add_series(
  edit self,
  uid: Str,
  events: [Component],
  settings: Settings,
  zones: Zones,
) -> Outcome {
  old_series = series.read(events, zones)
  expanded = expansion.expand(old_series, settings.until, zones)
  (meetings, kinds) = sort_into_kinds(old_series, expanded.occurrences)

  var entries = List<Entry>()
  for index, run in runs.cover(meetings, settings.max_interval).sorted_by(run => run.first.start) {
    kind = kinds[run.first.kind]
    entry = Entry {
      uid: if index == 0 { uid } else { @unused_uid("{uid}-{index + 1}") },
      first: starting_at(kind.slot, run.first.start),
      interval: run.interval,
      count: run.count,
    }

    event = expansion.source(old_series, kind.edit_index)
    details.rescheduled(event, entry.scheduling(zones)).write(edit @text)
    entries.push(entry)
  }

  titled = if old_series.pattern is some(pattern) { pattern.event } else { events[0] }
  Outcome {
    uid,
    title: titled.all("SUMMARY").first()?.value else "",
    entries,
    is_cut_short: expanded.is_cut_short,
    strays: expanded.strays,
    outdated: old_series.outdated,
  }
}

fn Writer.unused_uid(edit self, wanted: Str) -> Text {
  var uid: Text = wanted
  while not @uids.add(uid) { uid.add("-new") }
  uid
}

// All that the meetings of a run have in common. `edit_index` names the first event that has their
// details, and `slot` starts at 0, so that it only says their clocks and their length.
data Kind { edit_index: Size?, slot: Slot }

fn sort_into_kinds(old_series: Series, occurrences: [Occurrence]) -> (List<Meeting>, List<Kind>) {
  var first_with = Map<details.DetailsKey, Size?>(), alike = List<Size?>()
  if old_series.pattern is some(pattern) { first_with[details.key(pattern.event)] = none }
  for index, change in old_series.edits {
    alike.push(first_with.get_or_insert(details.key(change.event), index))
  }

  var kinds = Map<Kind, Size>(), meetings = List<Meeting>()
  for occurrence in occurrences {
    edit_index = if occurrence.edit_index is some(index) { alike[index] } else { none }
    kind = Kind { edit_index, slot: starting_at(occurrence.slot, 0) }
    unused = kinds.size
    meetings.push(Meeting {
      kind: kinds.get_or_insert(kind, unused),
      start: occurrence.slot.start.wall,
    })
  }

  (meetings, kinds.keys())
}

fn starting_at(slot: Slot, wall: Wall) -> Slot {
  Slot { ..slot, start: LocalTime { wall, clock: slot.start.clock } }
}

// A series ends by COUNT, since that means the same in every time zone.
fn Entry.scheduling(self, zones: Zones) -> List<Property> {
  var properties: List<Property> = [Property { name: "UID", value: @uid }]
  properties.append(@first.properties(is_series: @count > 1, zones))
  if @count > 1 {
    interval = if @interval == 1 { "" } else { ";INTERVAL={@interval}" }
    properties.push(Property { name: "RRULE", value: "FREQ=WEEKLY{interval};COUNT={@count}" })
  }

  properties
}
