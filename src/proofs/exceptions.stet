// What a series' exceptions say, for the claims. These share the code that reads one time or one
// revision, and nothing else.
part of exceptions

spec fn has_range(id: Property) -> Bool {
  any parameter in id.parameters { parameter.name == "RANGE" }
}

pub spec fn says_onward(event: Component) -> Bool { id_of(event) is some(id) and has_range(id) }

pub spec fn replaces(newest: Component, event: Component, first: LocalTime?, zones: Zones) -> Bool {
  instant_of(event, first, zones) is some(instant)
    and instant_of(newest, first, zones) == instant
    and is_as_new(newest, event)
}

spec fn has_reach(event: Component, reach: Reach, zones: Zones) -> Bool {
  id = id_of(event) else return false
  match reach {
    :named => true
    :rest_of_day => zones.read(id, id.value) returns written and written.clock is :all_day
    :later => has_range(id)
  }
}

spec fn is_newest_exception(
  event: Component,
  reach: Reach,
  events: [Component],
  first: LocalTime?,
  zones: Zones,
) -> Bool {
  is_among(event, events)
    and has_reach(event, reach, zones)
    and instant_of(event, first, zones) is some(instant)
    and every other in events {
      if has_reach(other, reach, zones) and instant_of(other, first, zones) == instant {
        is_as_new(event, other)
      }
    }
}

// Whether the event names the meeting, its day, or with a RANGE an earlier one.
spec fn is_about(event: Component, first: LocalTime?, meeting: Original, zones: Zones) -> Bool {
  id_of(event) is some(id)
    and original_of(id, first, zones) returns named
    and (named.instant == meeting.instant
      or (zones.read(id, id.value) returns written
        and written.clock is :all_day
        and is_same_day(named.start, meeting.start))
      or (has_range(id) and named.instant < meeting.instant))
}

pub spec fn cancels(event: Component, first: LocalTime?, meeting: Original, zones: Zones) -> Bool {
  says_canceled(event) and is_about(event, first, meeting, zones)
}

// Whether `newer` is a version of `event` that has the meeting held after all. The last case is for
// a zone that skips a day, where two dates can name one instant.
pub spec fn restores(
  newer: Component,
  event: Component,
  first: LocalTime?,
  meeting: Original,
  zones: Zones,
) -> Bool {
  replaces(newer, event, first, zones)
    and ((not says_canceled(newer) and is_about(newer, first, meeting, zones))
      or (date_named(newer, first, zones) is some(day)
        and date_named(event, first, zones) is some(other)
        and day != other))
}

spec fn date_named(event: Component, first: LocalTime?, zones: Zones) -> Int? {
  if has_reach(event, :rest_of_day, zones)
      and id_of(event) is some(id)
      and original_of(id, first, zones) returns named {
    named.start.wall.floor_div(86_400)
  } else {
    none
  }
}

spec fn cancels_within(
  event: Component,
  reach: Reach,
  first: LocalTime?,
  meeting: Original,
  zones: Zones,
) -> Bool {
  says_canceled(event)
    and id_of(event) is some(id)
    and original_of(id, first, zones) returns named
    and is_within(meeting, reach, named)
}

pub spec fn is_canceled_by(
  events: [Component],
  first: LocalTime?,
  meeting: Original,
  zones: Zones,
) -> Bool {
  any event in events {
    any reach: Reach {
      is_newest_exception(event, reach, events, first, zones)
        and cancels_within(event, reach, first, meeting, zones)
    }
  }
}

spec fn reach_of(change: Edit) -> Reach {
  if change.is_onward { :later } else { :named }
}

pub spec fn is_edit_by(events: [Component], first: LocalTime?, change: Edit, zones: Zones) -> Bool {
  is_newest_exception(change.event, reach_of(change), events, first, zones)
    and is_edit_of(change, first, zones)
}

spec fn is_applied(
  event: Component,
  reach: Reach,
  first: LocalTime?,
  edits: [Edit],
  canceled: CanceledMeetings,
  zones: Zones,
) -> Bool {
  if says_canceled(event) {
    every meeting: Original {
      not (cancels_within(event, reach, first, meeting, zones) and is_spared(meeting, canceled))
    }
  } else {
    reach is :rest_of_day
      or any change in edits { identical(change.event, event) and reach_of(change) == reach }
  }
}

// If the event has this reach, it's applied there, or else a version that has it and is as new.
pub spec fn counts(
  event: Component,
  reach: Reach,
  events: [Component],
  first: LocalTime?,
  edits: [Edit],
  canceled: CanceledMeetings,
  zones: Zones,
) -> Bool {
  not has_reach(event, reach, zones) or any newest in events {
    replaces(newest, event, first, zones)
      and has_reach(newest, reach, zones)
      and is_applied(newest, reach, first, edits, canceled, zones)
  }
}

pub spec fn is_listed_if_cancellation(
  event: Component,
  listed: [Cancellation],
  first: LocalTime,
  zones: Zones,
) -> Bool {
  id = id_of(event) else return true
  not says_canceled(event) or any cancellation in listed {
    is_reading_of(cancellation, event.line, id, id.value, first, zones)
  }
}

// If the event edits a meeting that's canceled, it has a note with the day of its new start.
pub spec fn is_noted_if_canceled(
  event: Component,
  notes: [Note],
  first: LocalTime?,
  canceled: CanceledMeetings,
  zones: Zones,
) -> Bool {
  id = id_of(event) else return true
  says_canceled(event)
    or (original_of(id, first, zones) returns named
      and (is_spared(named, canceled)
        or (slot.read(event, zones) returns written and any note in notes {
          moved = written.localized(named.start.clock, false, zones)
          note is :canceled_edit(line, day)
            and line == event.line
            and day == moved.start.wall.floor_div(86_400)
        })))
}

// Each of the rivals is an event that has this reach, and is under its meeting.
spec fn has_only(
  rivals: Map<Int, List<Component>>,
  events: [Component],
  reach: Reach,
  first: LocalTime?,
  zones: Zones,
) -> Bool {
  every instant, of_one in rivals {
    every version in of_one {
      is_among(version, events)
        and has_reach(version, reach, zones)
        and instant_of(version, first, zones) == instant
    }
  }
}

spec fn is_grouped(
  event: Component,
  rivals: Map<Int, List<Component>>,
  reach: Reach,
  first: LocalTime?,
  zones: Zones,
) -> Bool {
  not has_reach(event, reach, zones)
    or (instant_of(event, first, zones) is some(instant)
      and rivals.get(instant) is some(of_one)
      and is_among(event, of_one))
}

spec fn are_grouped(
  rivals: Map<Int, List<Component>>,
  events: [Component],
  reach: Reach,
  first: LocalTime?,
  zones: Zones,
) -> Bool {
  has_only(rivals, events, reach, first, zones)
    and every event in events { is_grouped(event, rivals, reach, first, zones) }
}

spec fn has_newest_of_each(chosen: [Component], rivals: Map<Int, List<Component>>) -> Bool {
  chosen.size == rivals.size and every i, entry in rivals.entry_list() {
    is_among(chosen[i], entry.value)
      and every version in entry.value { is_as_new(chosen[i], version) }
  }
}

// Of the events that have this reach, `chosen` has just a newest for each meeting that they name.
spec fn are_newest(
  chosen: [Component],
  events: [Component],
  reach: Reach,
  first: LocalTime?,
  zones: Zones,
) -> Bool {
  every newest in chosen { is_newest_exception(newest, reach, events, first, zones) }
    and are_of_different_meetings(chosen, first, zones)
    and every event in events {
      not has_reach(event, reach, zones)
        or any newest in chosen { replaces(newest, event, first, zones) }
    }
}

proof fn are_the_newest(
  chosen: [Component],
  rivals: Map<Int, List<Component>>,
  events: [Component],
  reach: Reach,
  first: LocalTime?,
  zones: Zones,
) {
  require are_grouped(rivals, events, reach, first, zones), has_newest_of_each(chosen, rivals)
  claim are_newest(chosen, events, reach, first, zones)
}
