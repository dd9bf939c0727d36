// Gathers the events that share a UID into one series, with its rules and its exceptions.
import codec
import sha256
import ./details
import ./ical { Component, Problem, Property }
import ./rule { Rule }
import ./slot { Slot }
import ./times { LocalTime, day_seconds }
import ./zones { Zones }

// Names a meeting by where its series first put it, wherever it has been moved since.
pub data Original { start: LocalTime, instant: Int }

pub data Cancellations { instants: Set<Int> = Set(), days: Set<Int> = Set(), from: Int? = none }

pub fn Cancellations.covers(self, original: Original) -> Bool {
  @instants.has(original.instant)
    or @days.has(times.day_of(original.start.wall))
    or (@from is some(instant) and original.instant >= instant)
}

// The event that sets the pattern. `added` has its RDATEs.
pub data Pattern { event: Component, first: Slot, rules: List<Rule>, added: List<Slot> }

// An event that replaces one meeting, or with `is_onward` that one and those after it.
pub data Edit { event: Component, original: Original, slot: Slot, is_onward: Bool }

// There's no pattern if it was canceled, or if the calendar's owner was only asked to some of the
// meetings. The edits are in order, and `onward` has the indexes of those that go on. `outdated`
// has the lines of events that have a later version.
pub data Series {
  pattern: Pattern? = none,
  edits: List<Edit> = [],
  onward: List<Size> = [],
  canceled: Cancellations = Cancellations {},
  outdated: List<Int> = [],
}

// Whether it's a single appointment, which never repeated.
pub fn Series.is_one_off(self) -> Bool {
  @pattern is some(pattern) and pattern.rules.size + pattern.added.size + @edits.size == 0
}

// Groups the events by their UIDs, and makes one up for an event that has none.
pub fn group(calendar: Component) -> Map<Text, List<Component>> {
  var groups = Map<Text, List<Component>>()
  for event in calendar.children {
    if event.name != "VEVENT" { continue }
    uid = if event.optional("UID") is some(given) and not given.value.is_blank() {
      given.value
    } else {
      codec.hex(sha256.sha256("{event.line}\n{details.canonical(event)}"))
    }

    groups.get_or_insert(uid, []).push(event)
  }

  groups
}

pub fn read(events: [Component], zones: Zones) -> Series {
  var series = Series {}
  mains = events.filter(event => event.all("RECURRENCE-ID").is_empty())
  if not mains.is_empty() {
    main = latest(mains, edit series.outdated)
    if is_canceled(main) { return series }
    series.pattern = read_pattern(main, edit series.canceled, zones)
  }

  var versions = Map<Int, List<Component>>()
  for event in events {
    id = event.optional("RECURRENCE-ID") else continue
    versions.get_or_insert(series.original(id, zones).instant, []).push(event)
  }

  for _, of_one in versions { series.add_edit(latest(of_one, edit series.outdated), zones) }
  series.edits.sort_by(change => change.original.instant)
  for index, change in series.edits {
    if change.is_onward { series.onward.push(index) }
  }

  series
}

fn is_canceled(event: Component) -> Bool {
  event.all("STATUS").any(status => status.value.trim().upper_ascii() is "CANCELLED" | "CANCELED")
}

// Picks among the versions of one event, as RFC 5546, 2.1.5 says to.
fn latest(versions: [Component], edit outdated: List<Int>) -> Component {
  if versions.size == 1 { return versions[0] }
  newest = versions.max_by(event => revision(event)) else panic("an event has a version")
  for event in versions {
    if revision(event) != revision(newest) {
      outdated.push(event.line)
    } else if details.canonical(event) != details.canonical(newest) {
      message = "this event has the same UID as the one on line {newest.line}, and neither is newer"
      fail Problem { line: event.line, message }
    }
  }

  newest
}

fn revision(event: Component) -> (Int, Text) {
  stamp = event.optional("DTSTAMP")?.value else ""
  sequence = event.optional("SEQUENCE") else return (0, stamp)
  (sequence.value.trim().to_int() else fail sequence.problem("isn't a number"), stamp)
}

fn refuse_exrule(event: Component) {
  if event.all("EXRULE").first() is some(exrule) { fail exrule.problem("isn't supported") }
}

fn read_pattern(event: Component, edit canceled: Cancellations, zones: Zones) -> Pattern {
  refuse_exrule(event)
  first = slot.read(event, zones)
  rules = event.all("RRULE").map(property => read_rule(property, first.start))

  var added = List<Slot>()
  for property in event.all("RDATE") {
    for item in items(property) {
      (text, period) = item.cut('/')
      start = on_clock_of(first.start, zones.read(property, text), property, zones)
      added.push(
        if period is some(rest) {
          slot.read_period(start, property, rest, zones)
        } else {
          Slot { ..first, start }
        }
      )
    }
  }

  for property in event.all("EXDATE") {
    for item in items(property) {
      skipped = zones.read(property, item)
      if skipped.clock is :all_day {
        canceled.days.add(times.day_of(skipped.wall))
      } else {
        canceled.instants.add(zones.instant(on_clock_of(first.start, skipped, property, zones)))
      }
    }
  }

  Pattern { event, first, rules, added }
}

fn items(property: Property) -> List<Str> {
  property.value.split(',').filter(item => not item.is_blank())
}

fn read_rule(property: Property, first: LocalTime) -> Rule {
  given = rule.read(property)
  if first.clock is not :all_day { return given }
  if given.frequency is :secondly | :minutely | :hourly {
    fail property.problem("repeats an all-day event within a day")
  }

  Rule { ..given, hours: [], minutes: [], seconds: [] }  // RFC 5545 says to ignore these.
}

fn Series.original(self, id: Property, zones: Zones) -> Original {
  var start = zones.read(id, id.value)
  if @pattern is some(pattern) { start = on_clock_of(pattern.first.start, start, id, zones) }
  Original { start, instant: zones.instant(start) }
}

fn Series.add_edit(edit self, event: Component, zones: Zones) {
  id = event.required("RECURRENCE-ID")
  original = @original(id, zones)
  range = id.parameter("RANGE")
  if range is some(word) and not word.equals_no_case_ascii("THISANDFUTURE") {
    fail id.problem("has a RANGE that isn't supported")
  }

  is_onward = range is not none
  if not is_canceled(event) {
    refuse_exrule(event)
    if is_onward and event.properties.any(p => p.name is "RRULE" | "RDATE" | "EXDATE") {
      fail id.problem("with a RANGE and dates of its own isn't supported")
    }

    moved = slot.read(event, zones).localized(original.start.clock, zones)
    @edits.push(Edit { event, original, slot: moved, is_onward })
    return
  }

  if is_onward {
    @canceled.from = min(original.instant, @canceled.from else original.instant)
  }

  if zones.read(id, id.value).clock is :all_day {
    @canceled.days.add(times.day_of(original.start.wall))
  } else {
    @canceled.instants.add(original.instant)
  }
}

// Puts a time that names a meeting on the clock of the series that starts at `first`, where it can.
fn on_clock_of(first: LocalTime, named: LocalTime, property: Property, zones: Zones) -> LocalTime {
  if named.clock == first.clock { return named }
  if named.clock.is_absolute() and first.clock.is_absolute() {
    return zones.local(zones.instant(named), first.clock) else named
  }

  // The series has no zone, so nothing says which of its days or hours another zone's time means.
  is_unclear = match first.clock {
    :floating => named.clock.is_absolute()
    :all_day => named.clock is :utc and times.second_of_day(named.wall) != 0
    :utc | :zoned(_) => false
  }

  if is_unclear {
    fail property.problem("has a time zone, but its series has none")
  }

  if named.clock is not :all_day and first.clock is not :all_day {
    return LocalTime { wall: named.wall, clock: first.clock }
  }

  midnight = times.day_of(named.wall) * day_seconds
  LocalTime { wall: midnight + times.second_of_day(first.wall), clock: first.clock }
}
