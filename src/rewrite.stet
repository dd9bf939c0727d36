// Turns the old calendar into the new one, a series at a time.
part proofs/rewrite

import time { Date }
import ./details { DetailsKey }
import ./expansion { Occurrence, Stray, is_like }
import ./ical { Component, Property }
import ./runs { Meeting, Run }
import ./series { Series }
import ./slot { Slot }
import ./times { Clock, Length, LocalTime, Wall }
import ./zones { Zones }

pub data Settings { until: Date, max_interval: Int = 1 } where max_interval >= 1

// An event of the new calendar. It's a weekly series if `count` is more than 1. `edit_index` names
// the old event that it has its details from. It gets its UID as it's written.
pub data Entry { first: Slot, interval: Int, count: Size, edit_index: Size?, uid: Text = "" }

// What became of one series or appointment of the old calendar.
pub data Outcome {
  uid: Text,
  title: Text,
  entries: List<Entry>,
  is_cut_short: Bool,
  strays: List<Stray>,
  outdated: List<Int>,
}

// `left_out` has the components that aren't events or time zones, such as to-dos.
pub data Conversion { calendar: Text, outcomes: List<Outcome>, left_out: List<Component> }

pub fn convert(file: [u8], settings: Settings) -> Conversion {
  calendar = ical.parse(file)
  for method in calendar.all("METHOD") {
    if method.value.trim().equals_no_case_ascii("CANCEL") {
      fail method.problem("says that this is a notice of cancellation, and not a calendar")
    }
  }

  zones = Zones.of(calendar)
  groups = series.group(calendar)
  var writer = Writer { uids: Set.of(groups.keys()) }, outcomes = List<Outcome>()
  writer.begin(calendar)
  for uid, events in groups {
    outcomes.push(writer.add_series(uid, events, settings, zones))
  }

  writer.text.add("END:VCALENDAR\r\n")

  left_out = calendar.children.filter(child => child.name is not "VEVENT" | "VTIMEZONE")
  Conversion { calendar: take writer.text, outcomes, left_out }
}

// `uids` has those of the old calendar, and the ones that have been made up so far.
data Writer { text: Text = "", uids: Set<Text> }

fn Writer.begin(edit self, old_calendar: Component) {
  @text.add("BEGIN:VCALENDAR\r\nVERSION:2.0\r\nPRODID:-//plaincal//EN\r\n")
  for property in old_calendar.properties {
    if property.name is not "VERSION" | "PRODID" { property.write(edit @text) }
  }

  for child in old_calendar.children {
    if child.name == "VTIMEZONE" { child.write(edit @text) }
  }
}

fn Writer.add_series(
  edit self,
  uid: Str,
  events: [Component],
  settings: Settings,
  zones: Zones,
) -> Outcome {
  old_series = series.read(events, zones)
  expanded = expansion.expand(old_series, settings.until, zones)
  var entries = entries_for(old_series, expanded.occurrences, settings.max_interval)
  for index, edit entry in entries {
    entry.uid = if index == 0 { uid } else { @unused_uid("{uid}-{index + 1}") }
    entry.event(old_series, zones).write(edit @text)
  }

  titled = if old_series.pattern is some(pattern) { pattern.event } else { events[0] }
  Outcome {
    uid,
    title: titled.all("SUMMARY").first()?.value else "",
    entries,
    is_cut_short: expanded.is_cut_short,
    strays: expanded.strays,
    outdated: old_series.outdated,
  }
}

fn Writer.unused_uid(edit self, wanted: Str) -> Text {
  var uid: Text = wanted
  while not @uids.add(uid) { uid.add("-new") }
  uid
}

// Returns the entries in the order that they start.
fn entries_for(old_series: Series, occurrences: [Occurrence], max_interval: Int) -> List<Entry> {
  require max_interval >= 1
  claim are_same_meetings(result, occurrences, old_series)
  claim every entry in result { entry.count >= 1 and 1 <= entry.interval <= max_interval }
  claim are_fewest(result, occurrences, old_series, max_interval)

  (meetings, kinds) = sort_into_kinds(old_series, occurrences)
  best = runs.cover(meetings, max_interval)
  spec unordered = best
  ordered = best.sorted_by(run => run.first.start)
  entries = ordered.map(run => {
    kind = kinds[run.first.kind]
    Entry {
      first: starting_at(kind.slot, run.first.start),
      interval: run.interval,
      count: run.count,
      edit_index: kind.edit_index,
    }
  })

  proof entries_show_the_runs(entries, ordered, kinds, old_series)
  proof runs_show_the_meetings(ordered, unordered, meetings, kinds, occurrences, old_series)
  entries
}

// All that the meetings of a run have in common. `edit_index` names the first event that has their
// details, and `slot` starts at 0, so that it only says their clocks and their length.
data Kind { edit_index: Size?, slot: Slot }

fn sort_into_kinds(old_series: Series, occurrences: [Occurrence]) -> (List<Meeting>, List<Kind>) {
  claim are_sorted_into(occurrences, result.0, result.1, old_series)

  // Two meetings are of one kind just when they agree in their details, length and clocks.
  claim every i, one in occurrences {
    every j, other in occurrences {
      (result.0[i].kind == result.0[j].kind)
        == (is_like(one.slot, other.slot)
          and details_of(old_series, one.edit_index) == details_of(old_series, other.edit_index))
    }
  }

  alike = first_alike(old_series)
  var kinds = Map<Kind, Size>(), meetings = List<Meeting>()
  for at, occurrence in occurrences {
    invariant meetings.size == at
    invariant every i, entry in kinds.entry_list() { entry.value == i }
    invariant every i in 0..at {
      meetings[i].start == occurrences[i].slot.start.wall
        and is_known(occurrences[i].edit_index, alike)
        and kinds.entry_list().get(meetings[i].kind) is some(entry)
        and entry.key == kind_of(occurrences[i], alike)
    }

    unused = kinds.size
    meetings.push(Meeting {
      kind: kinds.get_or_insert(kind_of(occurrence, alike), unused),
      start: occurrence.slot.start.wall,
    })
  }

  (meetings, kinds.keys())
}

fn kind_of(occurrence: Occurrence, alike: [Size?]) -> Kind {
  edit_index = if occurrence.edit_index is some(index) { alike[index] } else { none }
  Kind { edit_index, slot: starting_at(occurrence.slot, 0) }
}

// For each edit, names the first event that has the same details.
fn first_alike(old_series: Series) -> List<Size?> {
  claim result.size == old_series.edits.size
  claim every i, first in result {
    details_of(old_series, first) == details_of(old_series, Size(i))
      and (first is none) == (details_of(old_series, Size(i)) == details_of(old_series, none))
  }

  claim every i, first in result {
    every j, other in result {
      (first == other) == (details_of(old_series, Size(i)) == details_of(old_series, Size(j)))
    }
  }

  var first_with = Map<DetailsKey?, Size?>(), alike = List<Size?>()
  first_with[details_of(old_series, none)] = none
  for index in 0..old_series.edits.size {
    invariant alike.size == index
    invariant first_with.get(details_of(old_series, none)) is some(none)
    invariant every key, first in first_with { details_of(old_series, first) == key }
    invariant every i, first in alike {
      first_with.get(details_of(old_series, Size(i))) is some(found) and found == first
    }

    alike.push(first_with.get_or_insert(details_of(old_series, index), index))
  }

  alike
}

// It's none if the series has no such event.
fn details_of(old_series: Series, edit_index: Size?) -> DetailsKey? {
  claim if old_event(old_series, edit_index) is some(event) {
    result == details.key(event)
  } else {
    result is none
  }

  if edit_index is some(index) { return details.key((try old_series.edits.get(index)).event) }
  details.key((try old_series.pattern).event)
}

fn starting_at(slot: Slot, wall: Wall) -> Slot {
  Slot { ..slot, start: LocalTime { wall, clock: slot.start.clock } }
}

fn Entry.event(self, old_series: Series, zones: Zones) -> Component {
  // It has the entry's UID, times and rule, and then all the details of the old event.
  claim old_event(old_series, @edit_index) is some(source)
    and result.name == source.name
    and identical(result.children, source.children)
    and result.properties
      == @scheduling(zones) + source.properties.filter(p => details.is_copied(p))

  // Whatever the old event had, it has no exceptions, and no rule but its own weekly one.
  claim every property in result.properties {
    property.name is not "RDATE" | "EXDATE" | "EXRULE" | "RECURRENCE-ID"
      and (property.name != "RRULE" or (@count > 1 and is_rule_of(property, self)))
  }

  details.rescheduled(expansion.source(old_series, @edit_index), @scheduling(zones))
}

// A series ends by COUNT, since that means the same in every time zone.
fn Entry.scheduling(self, zones: Zones) -> List<Property> {
  claim result.size >= 2 and result[0] == Property { name: "UID", value: @uid }
  claim if @count > 1 {
    result[1..result.size - 1] == @first.properties(true, zones)
      and is_rule_of(result[result.size - 1], self)
  } else {
    result[1..] == @first.properties(false, zones)
  }

  claim every property in result {
    property.name is "UID" | "DTSTART" | "DTEND" | "DURATION"
      or (@count > 1 and is_rule_of(property, self))
  }

  var properties: List<Property> = [Property { name: "UID", value: @uid }]
  properties.append(@first.properties(is_series: @count > 1, zones))
  if @count > 1 {
    interval = if @interval == 1 { "" } else { ";INTERVAL={@interval}" }
    properties.push(Property { name: "RRULE", value: "FREQ=WEEKLY{interval};COUNT={@count}" })
  }

  properties
}
