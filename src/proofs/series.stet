// What the events of a series say, for the claims in series.stet. They share the code that reads
// one time or one version number, and nothing else. `first` is the series' start, from `start_of`.
part of series

spec fn id_of(event: Component) -> Property? {
  event.properties.first_where(property => property.name == "RECURRENCE-ID")
}

spec fn has_range(id: Property) -> Bool {
  any parameter in id.parameters { parameter.name == "RANGE" }
}

spec fn says_onward(event: Component) -> Bool { id_of(event) is some(id) and has_range(id) }

spec fn has_main(events: [Component]) -> Bool {
  any event in events { id_of(event) is none }
}

spec fn is_newest_main(main: Component, events: [Component]) -> Bool {
  is_among(main, events)
    and id_of(main) is none
    and every other in events { id_of(other) is not none or is_as_new(main, other) }
}

// The instant of the meeting that an event cancels or edits.
spec fn instant_of(event: Component, first: LocalTime?, zones: Zones) -> Int? {
  if id_of(event) is some(id) and original_of(id, first, zones) returns named {
    named.instant
  } else {
    none
  }
}

spec fn replaces(newest: Component, event: Component, first: LocalTime?, zones: Zones) -> Bool {
  instant_of(event, first, zones) is some(instant)
    and instant_of(newest, first, zones) == instant
    and is_as_new(newest, event)
}

spec fn has_reach(event: Component, reach: Reach, zones: Zones) -> Bool {
  id = id_of(event) else return false
  match reach {
    :named => true
    :rest_of_day => zones.read(id, id.value) returns written and written.clock is :all_day
    :later => has_range(id)
  }
}

spec fn is_newest_exception(
  event: Component,
  reach: Reach,
  events: [Component],
  first: LocalTime?,
  zones: Zones,
) -> Bool {
  is_among(event, events)
    and has_reach(event, reach, zones)
    and instant_of(event, first, zones) is some(instant)
    and every other in events {
      if has_reach(other, reach, zones) and instant_of(other, first, zones) == instant {
        is_as_new(event, other)
      }
    }
}

spec fn are_different_edits(edits: [Edit]) -> Bool {
  every j in 0..edits.size {
    every i in 0..j {
      edits[i].original.instant != edits[j].original.instant
        or edits[i].is_onward != edits[j].is_onward
    }
  }
}

spec fn are_of_different_meetings(events: [Component], first: LocalTime?, zones: Zones) -> Bool {
  every j in 0..events.size {
    every i in 0..j {
      instant_of(events[i], first, zones) != instant_of(events[j], first, zones)
    }
  }
}

// Whether the event names the meeting, its day, or with a RANGE an earlier one.
spec fn is_about(event: Component, first: LocalTime?, meeting: Original, zones: Zones) -> Bool {
  id_of(event) is some(id)
    and original_of(id, first, zones) returns named
    and (named.instant == meeting.instant
      or (zones.read(id, id.value) returns written
        and written.clock is :all_day
        and is_same_day(named.start, meeting.start))
      or (has_range(id) and named.instant < meeting.instant))
}

spec fn cancels(event: Component, first: LocalTime?, meeting: Original, zones: Zones) -> Bool {
  says_canceled(event) and is_about(event, first, meeting, zones)
}

// Whether `newer` is a version of `event` that has the meeting held after all. The last case is for
// a zone that skips a day, where two dates can name one instant.
spec fn restores(
  newer: Component,
  event: Component,
  first: LocalTime?,
  meeting: Original,
  zones: Zones,
) -> Bool {
  replaces(newer, event, first, zones)
    and ((not says_canceled(newer) and is_about(newer, first, meeting, zones))
      or (date_named(newer, first, zones) is some(day)
        and date_named(event, first, zones) is some(other)
        and day != other))
}

spec fn date_named(event: Component, first: LocalTime?, zones: Zones) -> Int? {
  if has_reach(event, :rest_of_day, zones)
      and id_of(event) is some(id)
      and original_of(id, first, zones) returns named {
    named.start.wall.floor_div(86_400)
  } else {
    none
  }
}

spec fn cancels_within(
  event: Component,
  reach: Reach,
  first: LocalTime?,
  meeting: Original,
  zones: Zones,
) -> Bool {
  says_canceled(event)
    and id_of(event) is some(id)
    and original_of(id, first, zones) returns named
    and is_within(meeting, reach, named)
}

spec fn is_canceled_by(
  events: [Component],
  first: LocalTime?,
  meeting: Original,
  zones: Zones,
) -> Bool {
  any event in events {
    any reach: Reach {
      is_newest_exception(event, reach, events, first, zones)
        and cancels_within(event, reach, first, meeting, zones)
    }
  }
}

// Whether an edit says just what its event does.
spec fn is_edit_of(change: Edit, first: LocalTime?, zones: Zones) -> Bool {
  not says_canceled(change.event)
    and has_no_exrule(change.event)
    and id_of(change.event) is some(id)
    and original_of(id, first, zones) returns named
    and change.original == named
    and slot.read(change.event, zones) returns written
    and zones.read(id, id.value) returns id_time
    and if change.is_onward and named.start.clock is :floating and id_time.clock.is_absolute() {
      written.in_company(zones) returns floating and change.slot == floating
    } else {
      change.slot == written.localized(named.start.clock, change.is_onward, zones)
    }
}

spec fn reach_of(change: Edit) -> Reach {
  if change.is_onward { :later } else { :named }
}

spec fn is_edit_by(events: [Component], first: LocalTime?, change: Edit, zones: Zones) -> Bool {
  is_newest_exception(change.event, reach_of(change), events, first, zones)
    and is_edit_of(change, first, zones)
}

spec fn is_applied(
  event: Component,
  reach: Reach,
  first: LocalTime?,
  edits: [Edit],
  canceled: CanceledMeetings,
  zones: Zones,
) -> Bool {
  if says_canceled(event) {
    every meeting: Original {
      not (cancels_within(event, reach, first, meeting, zones) and is_spared(meeting, canceled))
    }
  } else {
    reach is :rest_of_day
      or any change in edits { identical(change.event, event) and reach_of(change) == reach }
  }
}

// If the event has this reach, it's applied there, or else a version that has it and is as new.
spec fn counts(
  event: Component,
  reach: Reach,
  events: [Component],
  first: LocalTime?,
  edits: [Edit],
  canceled: CanceledMeetings,
  zones: Zones,
) -> Bool {
  not has_reach(event, reach, zones) or any newest in events {
    replaces(newest, event, first, zones)
      and has_reach(newest, reach, zones)
      and is_applied(newest, reach, first, edits, canceled, zones)
  }
}

spec fn is_listed_if_cancellation(
  event: Component,
  listed: [Cancellation],
  first: LocalTime,
  zones: Zones,
) -> Bool {
  id = id_of(event) else return true
  not says_canceled(event) or any cancellation in listed {
    is_reading_of(cancellation, event.line, id, id.value, first, zones)
  }
}

spec fn lists_cancellations(
  listed: [Cancellation],
  pattern: Pattern,
  events: [Component],
  outdated: [Int],
  zones: Zones,
) -> Bool {
  first = pattern.first.start
  every property in pattern.event.properties { is_listed_if_exdate(property, listed, first, zones) }
    and every event in events {
      outdated.has(event.line) or is_listed_if_cancellation(event, listed, first, zones)
    }
}

// If the event edits a meeting that's canceled, it's listed with the day of its new start.
spec fn is_listed_if_canceled(
  event: Component,
  listed: [CanceledEdit],
  first: LocalTime?,
  canceled: CanceledMeetings,
  zones: Zones,
) -> Bool {
  id = id_of(event) else return true
  says_canceled(event)
    or (original_of(id, first, zones) returns named
      and (is_spared(named, canceled)
        or (slot.read(event, zones) returns written and any change in listed {
          moved = written.localized(named.start.clock, false, zones)
          change.line == event.line and change.day == moved.start.wall.floor_div(86_400)
        })))
}

spec fn lists_canceled_edits(
  listed: [CanceledEdit],
  events: [Component],
  first: LocalTime?,
  canceled: CanceledMeetings,
  outdated: [Int],
  zones: Zones,
) -> Bool {
  every event in events {
    outdated.has(event.line) or is_listed_if_canceled(event, listed, first, canceled, zones)
  }
}
