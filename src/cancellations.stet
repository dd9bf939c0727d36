// Works out which meetings a cancellation names, and keeps track of those that are canceled.
// `first` is the series' start.
part proofs/cancellations

import time { DayNumber }
import ./ical { Component, Property }
import ./series_clock { Original, on_clock_of, original_at }
import ./times { LocalTime }
import ./zones { Zones }

// What a cancellation names: the meeting at an instant, or with a bare date any on that day.
pub type Target = instant(Int) | day(Int)

// One value of an EXDATE, or one canceling event. `day` is by the series' clock.
pub data Cancellation { line: Int, day: DayNumber, target: Target }

pub spec fn is_named(meeting: Original, target: Target) -> Bool {
  match target {
    :instant(instant) => meeting.instant == instant
    :day(day) => meeting.start.wall.floor_div(86_400) == day
  }
}

// Removes the targets that name this meeting.
pub fn strike_off(edit sought: Set<Target>, original: Original) {
  claim every target: Target {
    sought.has(target) == ((old sought).has(target) and not is_named(original, target))
  }

  sought.swap_remove(:instant(original.instant))
  sought.swap_remove(:day(times.day_of(original.start.wall)))
}

// Reads `text`, which is one value of an EXDATE or that of a RECURRENCE-ID.
pub fn read(
  line: Int,
  property: Property,
  text: Str,
  first: LocalTime,
  zones: Zones,
) -> Cancellation {
  claim if succeeds {
    can_read(property, text, first, zones)
      and is_reading_of(result, line, property, text, first, zones)
  }

  written = zones.read(property, text)
  if written.clock is :all_day {
    day = times.day_of(written.wall)
    return Cancellation { line, day, target: :day(day) }
  }

  start = on_clock_of(first, written, property, zones)
  named = original_at(start, zones.instant(start), first.clock, zones)
  Cancellation { line, day: times.day_of(named.start.wall), target: :instant(named.instant) }
}

// Returns a cancellation for each value of the event's EXDATEs.
pub fn read_exdates(event: Component, first: LocalTime, zones: Zones) -> List<Cancellation> {
  claim if succeeds {
    every property in event.properties {
      is_readable(property, first, zones) and is_listed_if_exdate(property, result, first, zones)
    }
  }

  claim if succeeds {
    every meeting: Original {
      is_named_by(meeting, result) == skips(event, first, meeting, zones)
    }
  }

  var listed = List<Cancellation>()
  for at, property in event.properties {
    invariant every done in event.properties[..at] {
      is_readable(done, first, zones) and is_listed_if_exdate(done, listed, first, zones)
    }

    invariant every meeting: Original {
      is_named_by(meeting, listed)
        == any done in event.properties[..at] { is_exdate_of(done, first, meeting, zones) }
    }

    if property.name == "EXDATE" { listed.append(read_exdate(property, first, zones)) }
  }

  listed
}

fn read_exdate(property: Property, first: LocalTime, zones: Zones) -> List<Cancellation> {
  proved require property.name == "EXDATE"
  claim if succeeds {
    is_readable(property, first, zones) and is_listed_if_exdate(property, result, first, zones)
  }

  claim if succeeds {
    every meeting: Original {
      is_named_by(meeting, result) == is_exdate_of(property, first, meeting, zones)
    }
  }

  property.items().map(item => read(property.line, property, item, first, zones))
}

// The meetings that an event cancels or edits: the one that it names, and perhaps the rest of that
// day, or the later ones. A newer version takes over only the reaches that it has too.
pub type Reach = named | rest_of_day | later

// `rest_of_days` has days that are canceled, each time apart from the meeting at one instant.
pub data CanceledMeetings {
  instants: Set<Int> = Set(),
  days: Set<Int> = Set(),
  rest_of_days: Map<Int, List<Int>> = Map(),
  after: Int? = none,
}

// It's kept apart from `CanceledMeetings.covers`, so that a slip there can't change the claims too.
pub spec fn is_spared(original: Original, canceled: CanceledMeetings) -> Bool {
  day = original.start.wall.floor_div(86_400)
  not canceled.instants.has(original.instant)
    and not canceled.days.has(day)
    and not (canceled.rest_of_days.get(day) is some(apart_from)
      and any instant in apart_from { instant != original.instant })
    and if canceled.after is some(instant) { original.instant <= instant } else { true }
}

pub fn CanceledMeetings.covers(self, original: Original) -> Bool {
  day = times.day_of(original.start.wall)
  @instants.has(original.instant)
    or @days.has(day)
    or (@rest_of_days.get(day) is some(apart_from)
      and apart_from.any(instant => instant != original.instant))
    or (@after is some(instant) and original.instant > instant)
}

pub fn CanceledMeetings.named_by(listed: [Cancellation]) -> CanceledMeetings {
  claim every meeting: Original {
    is_spared(meeting, result) == not is_named_by(meeting, listed)
  }

  var canceled = CanceledMeetings {}
  for at, cancellation in listed {
    invariant every meeting: Original {
      is_spared(meeting, canceled) == not is_named_by(meeting, listed[..at])
    }

    match cancellation.target {
      :instant(instant) => _ = canceled.instants.add(instant)
      :day(day) => _ = canceled.days.add(day)
    }
  }

  canceled
}

pub fn CanceledMeetings.add(edit self, named: Original, reach: Reach) {
  claim every meeting: Original {
    is_spared(meeting, self)
      == (is_spared(meeting, old self) and not is_within(meeting, reach, named))
  }

  match reach {
    :named => _ = @instants.add(named.instant)
    :rest_of_day =>
      @rest_of_days.get_or_insert(times.day_of(named.start.wall), []).push(named.instant)
    :later => @after = min(named.instant, @after else named.instant)
  }
}
