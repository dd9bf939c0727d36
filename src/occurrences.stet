// Applies a series' edits to its meetings. `originals` has those of its pattern, by their instants.
part proofs/occurrences

import ./cancellations { is_spared }
import ./edits { Edit }
import ./ical { Component, Problem }
import ./series { Series }
import ./series_clock { Original, original_at }
import ./slot { Slot }
import ./times { LocalTime, Wall, day_seconds }
import ./zones { Zones }

// `edit_index` says which edit the meeting has its details from. Without one, it has the pattern's.
pub data Occurrence { original: Original, slot: Slot, edit_index: Size? }

// Returns the event that has a meeting's details.
pub fn source(series: Series, edit_index: Size?) -> read Component {
  if edit_index is some(index) { return series.edits[index].event }
  some(pattern) = series.pattern else panic("only a pattern has meetings that aren't edited")
  pattern.event
}

// Returns all of the series' meetings, even the canceled ones.
pub fn list(series: Series, originals: Map<Int, Slot>, zones: Zones) -> List<Occurrence> {
  claim if succeeds { are_different_meetings(result) }
  claim if succeeds {
    every meeting: Occurrence {
      result.has(meeting)
        == (is_edited(meeting, series, originals) or is_unedited(meeting, series, originals, zones))
    }
  }

  claim if succeeds {
    every meeting in result {
      is_edited(meeting, series, originals) or has_real_start(meeting, series, originals)
    }
  }

  var meetings = edited_meetings(series, originals)
  some(pattern) = series.pattern else return meetings
  edited = Set.of(series.edits.filter_map(change => if change.is_onward {
    none
  } else {
    change.original.instant
  }))

  for instant, slot in originals {
    invariant are_different_meetings(meetings)
    invariant every meeting: Occurrence {
      meetings.has(meeting)
        == (is_edited(meeting, series, originals)
          or (is_unedited(meeting, series, originals, zones)
            and not _rest.has(meeting.original.instant)))
    }

    invariant every meeting in meetings {
      is_edited(meeting, series, originals) or has_real_start(meeting, series, originals)
    }

    if edited.has(instant) { continue }
    original = original_at(slot.start, instant, pattern.first.start.clock, zones)
    placed = place(series, originals, original, slot)
    refuse_stray_move(placed, slot, series, originals)
    meetings.push(placed)
  }

  meetings
}

// Returns the meetings that have edits of their own.
fn edited_meetings(series: Series, originals: Map<Int, Slot>) -> List<Occurrence> {
  claim are_different_meetings(result)
  claim every meeting: Occurrence { result.has(meeting) == is_edited(meeting, series, originals) }

  if series.edits.is_empty() { return [] }
  end = end_of(series, originals)
  var meetings = List<Occurrence>()
  for index, change in series.edits {
    invariant every meeting: Occurrence {
      meetings.has(meeting)
        == (is_edited(meeting, series, originals)
          and meeting.edit_index is some(done)
          and done < index)
    }

    if change.is_onward or is_after(change, end) { continue }
    meetings.push(Occurrence { original: change.original, slot: change.slot, edit_index: index })
  }

  meetings
}

// Returns the instant of the last date of a series that has a rule. Any other series has no end.
pub fn end_of(series: Series, originals: Map<Int, Slot>) -> Int? {
  has_rule = series.pattern is some(pattern) and not pattern.rules.is_empty()
  if has_rule { originals.keys().max() } else { none }
}

// Such an edit was canceled when its series' rule was shortened, so it's left out.
pub fn is_after(change: Edit, end: Int?) -> Bool {
  end is some(last) and change.original.instant > last
}

// An edit that names no meeting doesn't say how far the later ones moved. `placed` is one of those,
// and `slot` is where its series put it.
fn refuse_stray_move(placed: Occurrence, slot: Slot, series: Series, originals: Map<Int, Slot>) {
  index = placed.edit_index else return
  change = series.edits[index]
  if placed.slot.start == slot.start or originals.has(change.original.instant) { return }
  fail Problem {
    line: change.event.line,
    message: "this edit matches no meeting of its series, but would move later ones",
  }
}

// Places a meeting that has no edit of its own, by the latest "this and future" edit before it.
pub fn place(
  series: Series,
  originals: Map<Int, Slot>,
  take original: Original,
  slot: Slot,
) -> Occurrence {
  claim if succeeds {
    result.original == original and every meeting: Occurrence {
      meeting.original != original
        or is_placed(meeting, slot, series, originals) == (meeting == result)
    }
  }

  earlier =
    series.onward.partition_point(at => series.edits[at].original.instant < original.instant)
  if earlier == 0 { return Occurrence { original, slot, edit_index: none } }
  index = series.onward[earlier - 1]
  moved = followed(series.edits[index], originals, original, slot)
  Occurrence { original, slot: moved, edit_index: index }
}

// Changes a later meeting's start and length only if the edit changed those of its own meeting, as
// RFC 5545, 3.8.4.4 says to.
fn followed(change: Edit, originals: Map<Int, Slot>, original: Original, slot: Slot) -> Slot {
  claim if succeeds { follows(result, change, originals, original, slot) }

  replaced = originals.get(change.original.instant)
    else Slot { ..slot, start: change.original.start }
  is_moved = change.slot.start != change.original.start

  // The edit may name a time that the clocks skip by the hour after it, so go by the series' own,
  // unless that had to stay in UTC.
  old_start = if replaced.start.clock == change.original.start.clock {
    replaced.start
  } else {
    change.original.start
  }

  start = if is_moved { shifted(change, old_start.wall, original) } else { slot.start }
  keeps_length = change.slot.length == replaced.length
    and (start.clock is :all_day) == (slot.start.clock is :all_day)
  Slot { ..change.slot, start, length: if keeps_length { slot.length } else { change.slot.length } }
}

// Moves a meeting as far on the clock as the edit moved its own, which was at `old_wall`.
fn shifted(change: Edit, old_wall: Wall, original: Original) -> LocalTime {
  clock = change.slot.start.clock
  later = if clock is :all_day {
    (times.day_of(original.start.wall) - times.day_of(old_wall)) * day_seconds
  } else {
    original.start.wall - old_wall
  }

  wall = Wall.of(change.slot.start.wall + later) else fail Problem {
    line: change.event.line,
    message: "this moves a meeting past the year 9999",
  }

  LocalTime { wall, clock }
}
