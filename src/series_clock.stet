// Puts the times that name a series' meetings on that series' clock, however they're written.
// `first` is the series' start.
import ./ical { Component, Problem, Property }
import ./times { Clock, LocalTime, day_seconds }
import ./zones { Zones }

// Names a meeting by where its series first put it, wherever it has been moved since. `start` is
// what the series' clock showed, so only `instant` tells the two passes of a repeated hour apart.
pub data Original { start: LocalTime, instant: Int }

// Returns a start for a series that has no main event. It's that of the meeting whose RECURRENCE-ID
// says the most about the clock. One that can't be read, or whose zone is unknown, is refused
// later.
pub fn stand_in_start(events: [Component], zones: Zones) -> LocalTime? {
  named = events
    .flat_map(event => event.all("RECURRENCE-ID"))
    .filter_map(id => times.parse(id.value.trim(), id.parameter("TZID")))
    .filter(start => zones.knows(start.clock))
  named.min_by(start => (vagueness(start.clock), start.wall))
}

table vagueness(clock: Clock) -> Int {
  :zoned(_) => 0
  :floating => 1
  :all_day  => 2
  :utc      => 3
}

// Returns the meeting that a RECURRENCE-ID names.
pub fn original_of(id: Property, first: LocalTime?, zones: Zones) -> Original {
  var start = zones.read(id, id.value)
  if first is some(pattern_start) { start = on_clock_of(pattern_start, start, id, zones) }
  original_at(start, zones.instant(start), first?.clock else start.clock, zones)
}

// Names the meeting at `start`, which is `instant`, of a series that's on `clock`.
pub fn original_at(start: LocalTime, instant: Int, clock: Clock, zones: Zones) -> Original {
  claim result.instant == instant

  if start.clock == clock { return Original { start, instant } }
  Original { start: zones.shown(instant, clock) else start, instant }
}

// Puts a time that names a meeting on its series' clock, where it can.
pub fn on_clock_of(
  first: LocalTime,
  named: LocalTime,
  property: Property,
  zones: Zones,
) -> LocalTime {
  if named.clock == first.clock { return named }
  if named.clock.is_absolute() and first.clock.is_absolute() {
    return zones.local(zones.instant(named), first.clock) else named
  }

  if needs_zone(first.clock, named) {
    return zones.in_company(named, first.clock) else fail lacks_zone(property)
  }

  if named.clock is not :all_day and first.clock is not :all_day {
    return LocalTime { wall: named.wall, clock: first.clock }
  }

  midnight = times.day_of(named.wall) * day_seconds
  LocalTime { wall: midnight + times.second_of_day(first.wall), clock: first.clock }
}

// Whether a series on `clock` has no zone to say which of its days or hours `named` means.
pub fn needs_zone(clock: Clock, named: LocalTime) -> Bool {
  match clock {
    :floating => named.clock.is_absolute()
    :all_day => named.clock.is_absolute() and times.second_of_day(named.wall) != 0
    :utc | :zoned(_) => false
  }
}

pub fn lacks_zone(property: Property) -> Problem {
  property.problem("has a time zone, but its series has none. Give one with --zone")
}

pub spec fn id_of(event: Component) -> Property? {
  event.properties.first_where(property => property.name == "RECURRENCE-ID")
}

// The instant of the meeting that an event cancels or edits.
pub spec fn instant_of(event: Component, first: LocalTime?, zones: Zones) -> Int? {
  if id_of(event) is some(id) and original_of(id, first, zones) returns named {
    named.instant
  } else {
    none
  }
}
