// Decides which of a series' exceptions count, and reads them. An exception is an event with a
// RECURRENCE-ID, which edits or cancels meetings. `first` is the series' start.
part proofs/exceptions

import ./cancellations {
  CanceledMeetings, Cancellation, Reach, is_reading_of, is_same_day, is_spared, is_within,
}
import ./edits { Edit, are_different_edits, are_of_different_meetings, is_edit_of }
import ./ical { Component, Property }
import ./note { Note }
import ./series_clock { Original, id_of, instant_of, original_of }
import ./slot
import ./times { LocalTime }
import ./versions { is_among, is_as_new, is_canceled, says_canceled }
import ./zones { Zones }

// The edits are in the order of their meetings. `outdated` has the lines of events that don't
// count.
pub data Exceptions { edits: List<Edit>, outdated: List<Int> }

// Returns the edits and the outdated events, and adds the canceled meetings to `canceled`.
pub fn read(
  events: [Component],
  first: LocalTime?,
  dropped: Set<Text>,
  edit canceled: CanceledMeetings,
  zones: Zones,
) -> Exceptions {
  claim if succeeds {
    every event in events {
      every reach: Reach {
        counts(event, reach, events, first, result.edits, canceled, zones)
      }
    }
  }

  claim if succeeds {
    every meeting: Original {
      if is_spared(meeting, canceled) {
        is_spared(meeting, old canceled)
      } else {
        not is_spared(meeting, old canceled) or is_canceled_by(events, first, meeting, zones)
      }
    }
  }

  claim if succeeds {
    every change in result.edits { is_edit_by(events, first, change, zones) }
  }

  claim if succeeds { are_different_edits(result.edits) }
  claim if succeeds {
    every j in 0..result.edits.size {
      every i in 0..j {
        result.edits[i].original.instant <= result.edits[j].original.instant
      }
    }
  }

  rivals = by_meeting(events, :named, first, zones)
  named = newest_of_each(rivals, dropped)
  proof are_the_newest(named, rivals, events, :named, first, zones)
  later = newest_with_reach(events, :later, first, dropped, zones)
  days = newest_with_reach(events, :rest_of_day, first, dropped, zones)
  outdated = outdated_lines(rivals, later, days)

  add_canceled(edit canceled, named, :named, first, zones)
  add_canceled(edit canceled, later, :later, first, zones)
  add_canceled(edit canceled, days, :rest_of_day, first, zones)

  single = edits.read_all(named, false, first, zones)
  onward = edits.read_all(later, true, first, zones)
  prove every change in single { is_edit_by(events, first, change, zones) }
  prove every change in onward { is_edit_by(events, first, change, zones) }
  in_order = (single + onward).sorted_by(change => change.original.instant)
  prove every event in named { is_applied(event, :named, first, in_order, canceled, zones) }
  prove every event in later { is_applied(event, :later, first, in_order, canceled, zones) }
  prove every event in days {
    is_applied(event, :rest_of_day, first, in_order, canceled, zones)
  }

  Exceptions { edits: in_order, outdated }
}

// Groups the events that have this reach by the instants of the meetings that they name.
fn by_meeting(
  events: [Component],
  reach: Reach,
  first: LocalTime?,
  zones: Zones,
) -> Map<Int, List<Component>> {
  claim if succeeds { are_grouped(result, events, reach, first, zones) }

  var rivals = Map<Int, List<Component>>()
  for at, event in events {
    invariant has_only(rivals, events, reach, first, zones)
    invariant every done in events[..at] { is_grouped(done, rivals, reach, first, zones) }

    id = event.optional("RECURRENCE-ID") else continue
    if not reaches(id, reach, zones) { continue }
    rivals.get_or_insert(original_of(id, first, zones).instant, []).push(event)
  }

  rivals
}

fn reaches(id: Property, reach: Reach, zones: Zones) -> Bool {
  match reach {
    :named => true
    :rest_of_day => zones.read(id, id.value).clock is :all_day
    :later => goes_onward(id)
  }
}

fn goes_onward(id: Property) -> Bool {
  claim if succeeds { result == has_range(id) }

  word = id.parameter("RANGE") else return false
  if not word.equals_no_case_ascii("THISANDFUTURE") {
    fail id.problem("has a RANGE that isn't supported")
  }

  true
}

fn newest_of_each(rivals: Map<Int, List<Component>>, dropped: Set<Text>) -> List<Component> {
  claim if succeeds { has_newest_of_each(result, rivals) }

  var chosen = List<Component>()
  for _, of_one in rivals { chosen.push(versions.newest(of_one, dropped)) }
  chosen
}

// Of the events that have this reach, returns the newest for each meeting that they name.
fn newest_with_reach(
  events: [Component],
  reach: Reach,
  first: LocalTime?,
  dropped: Set<Text>,
  zones: Zones,
) -> List<Component> {
  claim if succeeds { are_newest(result, events, reach, first, zones) }

  rivals = by_meeting(events, reach, first, zones)
  chosen = newest_of_each(rivals, dropped)
  proof are_the_newest(chosen, rivals, events, reach, first, zones)
  chosen
}

// An event is outdated if its own meeting has a newer one, and it decides no other. `later` and
// `days` have the newest for the wider reaches, but an edit by a bare date only edits one meeting.
fn outdated_lines(
  rivals: Map<Int, List<Component>>,
  later: [Component],
  days: [Component],
) -> List<Int> {
  var decide_others = Set.of(later.map(event => event.line))
  decide_others.extend(days.filter_map(event => if is_canceled(event) { event.line } else { none }))

  var outdated = List<Int>()
  for _, of_one in rivals {
    outdated.append(versions.outranked_lines(of_one).filter(line => not decide_others.has(line)))
  }

  outdated
}

// Adds the meetings that the events cancel within this reach.
fn add_canceled(
  edit canceled: CanceledMeetings,
  events: [Component],
  reach: Reach,
  first: LocalTime?,
  zones: Zones,
) {
  claim if succeeds {
    every meeting: Original {
      is_spared(meeting, canceled)
        == (is_spared(meeting, old canceled)
          and not any event in events { cancels_within(event, reach, first, meeting, zones) })
    }
  }

  for at, event in events {
    invariant every meeting: Original {
      is_spared(meeting, canceled)
        == (is_spared(meeting, old canceled)
          and not any done in events[..at] { cancels_within(done, reach, first, meeting, zones) })
    }

    if is_canceled(event) {
      canceled.add(original_of(event.required("RECURRENCE-ID"), first, zones), reach)
    }
  }
}

// Goes through the exceptions that aren't outdated. It returns those that cancel, if there's a
// pattern to check them against, and a note for each that edits a canceled meeting. It goes by the
// events, since the edits leave out copies, and the own meeting of a "this and future" event if
// that has a newer version.
pub fn list_current(
  events: [Component],
  first: LocalTime?,
  has_pattern: Bool,
  canceled: CanceledMeetings,
  outdated: [Int],
  zones: Zones,
) -> (List<Cancellation>, List<Note>) {
  claim if succeeds and has_pattern and first is some(start) {
    every event in events {
      outdated.has(event.line) or is_listed_if_cancellation(event, result.0, start, zones)
    }
  }

  claim if succeeds {
    every event in events {
      outdated.has(event.line) or is_noted_if_canceled(event, result.1, first, canceled, zones)
    }
  }

  claim if succeeds {
    every note in result.1 { note is :canceled_edit(_, _) }
  }

  replaced = Set.of(outdated)
  var listed = List<Cancellation>(), notes = List<Note>()
  for at, event in events {
    invariant if has_pattern and first is some(start) {
      every done in events[..at] {
        outdated.has(done.line) or is_listed_if_cancellation(done, listed, start, zones)
      }
    }

    invariant every done in events[..at] {
      outdated.has(done.line) or is_noted_if_canceled(done, notes, first, canceled, zones)
    }

    id = event.optional("RECURRENCE-ID") else continue
    if replaced.has(event.line) { continue }
    if is_canceled(event) {
      if has_pattern and first is some(start) {
        listed.push(cancellations.read(event.line, id, id.value, start, zones))
      }
    } else if canceled.covers(original_of(id, first, zones)) {
      moved = edits.read(event, false, first, zones).slot
      notes.push(:canceled_edit(event.line, moved.day()))
    }
  }

  (listed, notes)
}
