// Turns the old calendar into the new one, a series at a time.
part proofs/rewrite

import time { DayNumber }
import ./details { DetailsKey }
import ./expansion
import ./grouping
import ./ical { Component, Property }
import ./note { Note }
import ./occurrences { Occurrence }
import ./runs { Meeting, Run }
import ./series { Series }
import ./slot { Slot, is_like }
import ./stage { Stage }
import ./times { Clock, Length, LocalTime, Wall }
import ./zones { Zones }

// `zone` names the company's time zone. `dropped` has
// the names, in capitals, of properties that the new events don't get.
pub data Settings {
  stage: Stage,
  max_interval: Int = 1,
  zone: Text? = none,
  dropped: Set<Text> = Set(),
} where max_interval >= 1

// An event of the new calendar. It's a weekly series if `count` is more than 1. `edit_index` names
// the old event that it has its details from. It gets its UID as it's written, and then `text` is
// what the new calendar has for it.
pub data Entry {
  first: Slot,
  interval: Int,
  count: Size,
  edit_index: Size?,
  uid: Text = "",
  text: ProofOnly<List<u8>> = proof_only([]),
}

// What became of one series or appointment of the old calendar. It has `earlier_count` meetings
// before the stage, and `next_day` is the day of its earliest meeting after the end date.
pub data Outcome {
  uid: Text,
  title: Text,
  entries: List<Entry>,
  earlier_count: Size,
  next_day: DayNumber?,
  notes: List<Note>,
}

pub fn Outcome.is_cut_short(self) -> Bool { @next_day is not none }

// `left_out` has the components that aren't events or time zones, such as to-dos.
pub data Conversion { calendar: Text, outcomes: List<Outcome>, left_out: List<Component> }

pub fn convert(file: [u8], settings: Settings) -> Conversion {
  // Each group of events has one outcome, with just the meetings of its series.
  claim if succeeds {
    calendar = ical.parse(file)
    groups = grouping.by_uid(calendar, settings.dropped).entry_list()
    result.outcomes.size == groups.size and every i, outcome in result.outcomes {
      is_outcome_of(
        outcome,
        groups[i].key,
        groups[i].value,
        settings,
        Zones.with_company(calendar, settings.zone),
      )
    }
  }

  // After its heading, the new calendar has the event of each entry, and nothing else.
  claim if succeeds {
    result.calendar.bytes
      == heading(ical.parse(file)).bytes + text_of(result.outcomes) + "END:VCALENDAR\r\n".bytes
  }

  // No entry can take another's place in the new tool by having its UID.
  claim if succeeds { have_different_uids(result.outcomes) }

  // In a stage, an entry only has a UID of the old calendar if that's its own, and its event has
  // no other entry, and no meeting outside the stage.
  claim if succeeds and settings.stage.from is not none {
    every outcome in result.outcomes {
      every entry in outcome.entries {
        if is_whole(outcome) {
          entry.uid == outcome.uid
        } else {
          not grouping.by_uid(ical.parse(file), settings.dropped).has(entry.uid)
        }
      }
    }
  }

  // No event loses its times, its room or a guest to `--drop`.
  claim if succeeds {
    every event in ical.parse(file).children {
      event.name != "VEVENT" or details.drops_only_extras(event.properties, settings.dropped)
    }
  }

  // Only a Gregorian calendar of real meetings is converted, and no reply or proposal.
  claim if succeeds {
    every property in ical.parse(file).properties { is_ordinary(property) }
  }

  calendar = ical.parse(file)
  for property in calendar.properties { refuse_unusual(property) }
  for child in calendar.children {
    if child.name == "VEVENT" { details.refuse_needed(child.properties, settings.dropped) }
  }

  // Said here, these needn't be searched for past the long loop below.
  prove every property in calendar.properties { is_ordinary(property) }
  prove every event in calendar.children {
    event.name != "VEVENT" or details.drops_only_extras(event.properties, settings.dropped)
  }

  zones = Zones.with_company(calendar, settings.zone)
  groups = grouping.by_uid(calendar, settings.dropped)
  var writer = Writer { text: heading(calendar), uids: Set.of(groups.keys()) }
  var outcomes = List<Outcome>()
  spec start = writer.text
  spec listed = groups.entry_list()
  for uid, events in groups {
    invariant outcomes.size + _rest.size() == listed.size
    invariant every i, outcome in outcomes {
      outcome.uid == listed[i].key
        and is_outcome_of(outcome, listed[i].key, listed[i].value, settings, zones)
    }

    invariant writer.text.bytes == start.bytes + text_of(outcomes)
    invariant every group in listed { writer.uids.has(group.key) }
    invariant every outcome in outcomes {
      every j, entry in outcome.entries {
        writer.uids.has(entry.uid)
          and if j == 0 and keeps_uid(outcome, settings) {
            entry.uid == outcome.uid
          } else {
            not groups.has(entry.uid)
          }
      }
    }

    spec taken = writer.uids
    outcome = writer.add_series(uid, events, settings, zones)
    proof uids_stay_different(outcomes, outcome, keeps_uid(outcome, settings), taken, writer.uids)
    outcomes.push(outcome)
  }

  writer.text.add("END:VCALENDAR\r\n")

  left_out = calendar.children.filter(child => child.name is not "VEVENT" | "VTIMEZONE")
  Conversion { calendar: take writer.text, outcomes, left_out }
}

fn refuse_unusual(property: Property) {
  claim succeeds == is_ordinary(property)

  match (property.name[..], property.value.trim().upper_ascii()[..]) {
    ("METHOD", "PUBLISH" | "REQUEST") | ("CALSCALE", "GREGORIAN") => {}
    ("METHOD", "CANCEL") =>
      fail property.problem("says that this is a notice of cancellation, and not a calendar")
    ("METHOD", _) => fail property.problem("isn't PUBLISH or REQUEST, so these may not be meetings")
    ("CALSCALE", _) => fail property.problem("isn't GREGORIAN, and no other is supported")
    else => {}
  }
}

// Returns all that comes before the events.
fn heading(old_calendar: Component) -> Text {
  var text = "BEGIN:VCALENDAR\r\nVERSION:2.0\r\nPRODID:-//plaincal//EN\r\n"
  for property in old_calendar.properties {
    if property.name is not "VERSION" | "PRODID" { property.write(edit text) }
  }

  for child in old_calendar.children {
    if child.name == "VTIMEZONE" { child.write(edit text) }
  }

  text
}

// `uids` has those of the old calendar, and the ones that have been made up so far.
data Writer { text: Text, uids: Set<Text> }

fn Writer.add_series(
  edit self,
  uid: Str,
  events: [Component],
  settings: Settings,
  zones: Zones,
) -> Outcome {
  proved require @uids.has(uid)
  claim if succeeds {
    result.uid == uid and is_outcome_of(result, uid, events, settings, zones)
  }

  claim if succeeds {
    @text.bytes == (old @text).bytes + result.entries.flat_map(entry => entry.text)
  }

  claim if succeeds {
    take_uids(result.entries, uid, keeps_uid(result, settings), old @uids, @uids)
  }

  old_series = series.read(events, zones, settings.dropped)
  expanded = expansion.expand(old_series, settings.stage, zones)
  planned = entries_for(old_series, expanded.occurrences, settings.max_interval)
  is_dated = settings.stage.from is not none
    and (planned.size != 1 or not expanded.earlier.is_empty() or expanded.next_day is not none)
  entries = @add_entries(uid, is_dated, planned, old_series, zones)
  proof writing_keeps_meetings(entries, planned, old_series)

  titled = if old_series.pattern is some(pattern) { pattern.event } else { events[0] }
  Outcome {
    uid,
    title: titled.all("SUMMARY").first()?.value else "",
    entries,
    earlier_count: expanded.earlier.size,
    next_day: expanded.next_day,
    notes: expanded.notes,
  }
}

// Writes the entries, and returns them with their UIDs. With `is_dated`, those have their first
// days.
fn Writer.add_entries(
  edit self,
  uid: Str,
  is_dated: Bool,
  planned: [Entry],
  old_series: Series,
  zones: Zones,
) -> List<Entry> {
  proved require @uids.has(uid)
  claim if succeeds {
    result.size == planned.size and are_as_planned(result, planned)
  }

  claim if succeeds {
    every entry in result { is_written(entry, old_series, zones) }
  }

  claim if succeeds {
    @text.bytes == (old @text).bytes + result.flat_map(entry => entry.text)
  }

  claim if succeeds { take_uids(result, uid, not is_dated, old @uids, @uids) }

  endings = uid_endings(planned, is_dated)
  var entries = List<Entry>()
  for index, plan in planned {
    invariant entries.size == index and are_as_planned(entries, planned)

    entry = Entry {
      ..plan,
      text: proof_only([]),
      uid: if index == 0 and not is_dated { uid } else { @unused_uid("{uid}{endings[index]}") },
    }

    text = entry.event(old_series, zones).text()
    @text.add(text)
    entries.push(Entry { ..entry, text: proof_only(text.bytes) })
  }

  entries
}

// Returns what each entry adds to its old UID: its first day if it's dated, and then a number if
// that isn't enough to tell it from those before it.
fn uid_endings(planned: [Entry], is_dated: Bool) -> List<Text> {
  var endings = List<Text>(), counts = Map<Text, Int>()
  for plan in planned {
    day = if is_dated { "-{times.date_digits(plan.first.start.wall)}" } else { "" }
    edit count = counts.get_or_insert(day, 0)
    count += 1
    endings.push(if count == 1 { day } else { "{day}-{count}" })
  }

  endings
}

fn Writer.unused_uid(edit self, wanted: Str) -> Text {
  claim not (old @uids).has(result) and @text == old @text
  claim every other: Text {
    @uids.has(other) == (other == result or (old @uids).has(other))
  }

  var uid: Text = wanted
  while @uids.has(uid) { uid.add("-new") }
  @uids.add(uid)
  uid
}

// Returns the entries in the order that they start.
fn entries_for(old_series: Series, occurrences: [Occurrence], max_interval: Int) -> List<Entry> {
  require max_interval >= 1
  claim are_same_meetings(result, occurrences, old_series)
  claim every entry in result { entry.count >= 1 and 1 <= entry.interval <= max_interval }
  claim are_fewest(result, occurrences, old_series, max_interval)

  (meetings, kinds) = sort_into_kinds(old_series, occurrences)
  best = runs.cover(meetings, max_interval)
  spec unordered = best
  ordered = best.sorted_by(run => run.first.start)
  entries = ordered.map(run => {
    kind = kinds[run.first.kind]
    Entry {
      first: starting_at(kind.slot, run.first.start),
      interval: run.interval,
      count: run.count,
      edit_index: kind.edit_index,
    }
  })

  proof entries_show_the_runs(entries, ordered, kinds, old_series)
  proof runs_show_the_meetings(ordered, unordered, meetings, kinds, occurrences, old_series)
  entries
}

// All that the meetings of a run have in common. `edit_index` names the first event that has their
// details, and `slot` starts at 0, so that it only says their clocks and their length.
data Kind { edit_index: Size?, slot: Slot }

fn sort_into_kinds(old_series: Series, occurrences: [Occurrence]) -> (List<Meeting>, List<Kind>) {
  claim are_sorted_into(occurrences, result.0, result.1, old_series)

  // Two meetings are of one kind just when they agree in their details, length and clocks.
  claim every i, one in occurrences {
    every j, other in occurrences {
      (result.0[i].kind == result.0[j].kind)
        == (is_like(one.slot, other.slot)
          and details_of(old_series, one.edit_index) == details_of(old_series, other.edit_index))
    }
  }

  alike = first_alike(old_series)
  var kinds = Map<Kind, Size>(), meetings = List<Meeting>()
  for at, occurrence in occurrences {
    invariant meetings.size == at
    invariant every i, entry in kinds.entry_list() { entry.value == i }
    invariant every i in 0..at {
      meetings[i].start == occurrences[i].slot.start.wall
        and is_known(occurrences[i].edit_index, alike)
        and kinds.entry_list().get(meetings[i].kind) is some(entry)
        and entry.key == kind_of(occurrences[i], alike)
    }

    unused = kinds.size
    meetings.push(Meeting {
      kind: kinds.get_or_insert(kind_of(occurrence, alike), unused),
      start: occurrence.slot.start.wall,
    })
  }

  (meetings, kinds.keys())
}

fn kind_of(occurrence: Occurrence, alike: [Size?]) -> Kind {
  edit_index = if occurrence.edit_index is some(index) { alike[index] } else { none }
  Kind { edit_index, slot: starting_at(occurrence.slot, 0) }
}

// For each edit, names the first event that has the same details.
fn first_alike(old_series: Series) -> List<Size?> {
  claim result.size == old_series.edits.size
  claim every i, first in result {
    details_of(old_series, first) == details_of(old_series, Size(i))
      and (first is none) == (details_of(old_series, Size(i)) == details_of(old_series, none))
  }

  claim every i, first in result {
    every j, other in result {
      (first == other) == (details_of(old_series, Size(i)) == details_of(old_series, Size(j)))
    }
  }

  var first_with = Map<DetailsKey?, Size?>(), alike = List<Size?>()
  first_with[details_of(old_series, none)] = none
  for index in 0..old_series.edits.size {
    invariant alike.size == index
    invariant first_with.get(details_of(old_series, none)) is some(none)
    invariant every key, first in first_with { details_of(old_series, first) == key }
    invariant every i, first in alike {
      first_with.get(details_of(old_series, Size(i))) is some(found) and found == first
    }

    alike.push(first_with.get_or_insert(details_of(old_series, index), index))
  }

  alike
}

// It's none if the series has no such event.
fn details_of(old_series: Series, edit_index: Size?) -> DetailsKey? {
  claim if old_event(old_series, edit_index) is some(event) {
    result == details.key(event, old_series.dropped)
  } else {
    result is none
  }

  if edit_index is some(index) {
    return details.key((try old_series.edits.get(index)).event, old_series.dropped)
  }

  details.key((try old_series.pattern).event, old_series.dropped)
}

fn starting_at(slot: Slot, wall: Wall) -> Slot {
  Slot { ..slot, start: LocalTime { wall, clock: slot.start.clock } }
}

fn Entry.event(self, old_series: Series, zones: Zones) -> Component {
  // It has the entry's UID, times and rule, and then all the details of the old event that
  // aren't dropped.
  claim if succeeds {
    old_event(old_series, @edit_index) is some(source)
      and result.name == source.name
      and identical(result.children, source.children)
      and result.properties
        == @scheduling(zones)
          + source.properties.filter(p => details.is_copied(p, old_series.dropped))
  }

  // Whatever the old event had, it has no exceptions, and no rule but its own weekly one.
  claim if succeeds {
    every property in result.properties {
      property.name is not "RDATE" | "EXDATE" | "EXRULE" | "RECURRENCE-ID"
        and (property.name != "RRULE" or (@count > 1 and is_rule_of(property, self)))
    }
  }

  // It has no dropped property, whether that would be the old event's or its own.
  claim if succeeds {
    every property in result.properties { not old_series.dropped.has(property.name) }
  }

  // An entry may need a property that no old event has, as a run of added dates needs a rule.
  scheduling = @scheduling(zones)
  details.refuse_needed(scheduling, old_series.dropped)
  details.rescheduled(occurrences.source(old_series, @edit_index), scheduling, old_series.dropped)
}

// A series ends by COUNT, since that means the same in every time zone.
fn Entry.scheduling(self, zones: Zones) -> List<Property> {
  claim result.size >= 2 and result[0] == Property { name: "UID", value: @uid }
  claim if @count > 1 {
    result[1..result.size - 1] == @first.properties(true, zones)
      and is_rule_of(result[result.size - 1], self)
  } else {
    result[1..] == @first.properties(false, zones)
  }

  claim every property in result {
    property.name is "UID" | "DTSTART" | "DTEND" | "DURATION"
      or (@count > 1 and is_rule_of(property, self))
  }

  var properties: List<Property> = [Property { name: "UID", value: @uid }]
  properties.append(@first.properties(is_series: @count > 1, zones))
  if @count > 1 {
    interval = if @interval == 1 { "" } else { ";INTERVAL={@interval}" }
    properties.push(Property { name: "RRULE", value: "FREQ=WEEKLY{interval};COUNT={@count}" })
  }

  properties
}
