// Reads the events that edit a series' meetings. `first` is the series' start.
import ./ical { Component }
import ./patterns { dates_of, has_no_exrule, refuse_exrule }
import ./series_clock { Original, id_of, instant_of, needs_zone, original_of }
import ./slot { Slot }
import ./times { LocalTime }
import ./versions { is_among, is_canceled, says_canceled }
import ./zones { Zones }

// An event that replaces one meeting, or with `is_onward` those after it. So a "this and future"
// event gives one edit of each kind.
pub data Edit { event: Component, original: Original, slot: Slot, is_onward: Bool }

pub fn read(event: Component, is_onward: Bool, first: LocalTime?, zones: Zones) -> Edit {
  proved require not says_canceled(event)
  claim if succeeds {
    identical(result.event, event)
      and result.is_onward == is_onward
      and is_edit_of(result, first, zones)
  }

  id = event.required("RECURRENCE-ID")
  original = original_of(id, first, zones)
  refuse_exrule(event)
  if is_onward and not dates_of(event).is_empty() {
    fail id.problem("with a RANGE and dates of its own isn't supported")
  }

  written = slot.read(event, zones)

  // The later meetings of a floating series keep their local time when the clocks change.
  clock = original.start.clock
  moved = if is_onward and clock is :floating and needs_zone(clock, zones.read(id, id.value)) {
    written.in_company(zones)
  } else {
    written.localized(clock, is_onward, zones)
  }

  Edit { event, original, slot: moved, is_onward }
}

// Reads the events that aren't canceled.
pub fn read_all(
  exceptions: [Component],
  is_onward: Bool,
  first: LocalTime?,
  zones: Zones,
) -> List<Edit> {
  proved require are_of_different_meetings(exceptions, first, zones)
  claim if succeeds { are_different_edits(result) }
  claim if succeeds {
    every change in result {
      is_among(change.event, exceptions)
        and change.is_onward == is_onward
        and is_edit_of(change, first, zones)
    }
  }

  claim if succeeds {
    every event in exceptions {
      says_canceled(event) or any change in result { identical(change.event, event) }
    }
  }

  var edits = List<Edit>()
  for at, event in exceptions {
    invariant every change in edits {
      any done in exceptions[..at] { instant_of(done, first, zones) == change.original.instant }
    }

    if not is_canceled(event) { edits.push(read(event, is_onward, first, zones)) }
  }

  edits
}

// Whether an edit says just what its event does.
pub spec fn is_edit_of(change: Edit, first: LocalTime?, zones: Zones) -> Bool {
  not says_canceled(change.event)
    and has_no_exrule(change.event)
    and id_of(change.event) is some(id)
    and original_of(id, first, zones) returns named
    and change.original == named
    and slot.read(change.event, zones) returns written
    and zones.read(id, id.value) returns id_time
    and if change.is_onward and named.start.clock is :floating and id_time.clock.is_absolute() {
      written.in_company(zones) returns floating and change.slot == floating
    } else {
      change.slot == written.localized(named.start.clock, change.is_onward, zones)
    }
}

pub spec fn are_different_edits(edits: [Edit]) -> Bool {
  every j in 0..edits.size {
    every i in 0..j {
      edits[i].original.instant != edits[j].original.instant
        or edits[i].is_onward != edits[j].is_onward
    }
  }
}

pub spec fn are_of_different_meetings(
  events: [Component],
  first: LocalTime?,
  zones: Zones,
) -> Bool {
  every j in 0..events.size {
    every i in 0..j {
      instant_of(events[i], first, zones) != instant_of(events[j], first, zones)
    }
  }
}
