// Which meetings a series has, for the claims.
part of occurrences

pub spec fn are_different_meetings(meetings: [Occurrence]) -> Bool {
  every j in 0..meetings.size {
    every i in 0..j { meetings[i].original.instant != meetings[j].original.instant }
  }
}

// Whether the series has this meeting, at this time and with these details.
pub spec fn is_held(
  meeting: Occurrence,
  series: Series,
  originals: Map<Int, Slot>,
  zones: Zones,
) -> Bool {
  is_spared(meeting.original, series.canceled)
    and (is_edited(meeting, series, originals) or is_unedited(meeting, series, originals, zones))
}

pub spec fn is_edited(meeting: Occurrence, series: Series, originals: Map<Int, Slot>) -> Bool {
  meeting.edit_index is some(index)
    and series.edits.get(index) is some(change)
    and not change.is_onward
    and meeting.original == change.original
    and meeting.slot == change.slot
    and not is_past_rule(change.original, series, originals)
}

spec fn is_past_rule(original: Original, series: Series, originals: Map<Int, Slot>) -> Bool {
  series.pattern is some(pattern)
    and pattern.rules.size > 0
    and originals.size > 0
    and every instant, _ in originals { instant < original.instant }
}

pub spec fn is_unedited(
  meeting: Occurrence,
  series: Series,
  originals: Map<Int, Slot>,
  zones: Zones,
) -> Bool {
  originals.get(meeting.original.instant) is some(slot)
    and series.pattern is some(pattern)
    and meeting.original
      == original_at(slot.start, meeting.original.instant, pattern.first.start.clock, zones)
    and every change in series.edits {
      change.is_onward or change.original.instant != meeting.original.instant
    }
    and is_placed(meeting, slot, series, originals)
}

// The meeting follows the last "this and future" edit before it. If there's none, it has `slot`.
pub spec fn is_placed(
  meeting: Occurrence,
  slot: Slot,
  series: Series,
  originals: Map<Int, Slot>,
) -> Bool {
  index = meeting.edit_index
    else return meeting.slot == slot
      and every change in series.edits { not reaches(change, meeting.original) }
  series.edits.get(index) is some(change)
    and reaches(change, meeting.original)
    and every later in index + 1..series.edits.size {
      not reaches(series.edits[later], meeting.original)
    }
    and follows(meeting.slot, change, originals, meeting.original, slot)
}

spec fn reaches(change: Edit, original: Original) -> Bool {
  change.is_onward and change.original.instant < original.instant
}

// A later meeting keeps its start, and its length, unless the edit changed its own meeting's.
spec fn follows(
  slot: Slot,
  change: Edit,
  originals: Map<Int, Slot>,
  original: Original,
  unedited: Slot,
) -> Bool {
  replaced = originals.get(change.original.instant)
    else Slot { ..unedited, start: change.original.start }
  is_resized = change.slot.length != replaced.length
    or (slot.start.clock is :all_day) != (unedited.start.clock is :all_day)
  slot.end_clock == change.slot.end_clock
    and slot.length == (if is_resized { change.slot.length } else { unedited.length })
    and if change.slot.start == change.original.start {
      slot.start == unedited.start
    } else {
      is_local = replaced.start.clock == change.original.start.clock
      old_start = if is_local { replaced.start } else { change.original.start }
      is_shifted(slot.start, change.slot.start, old_start, original)
    }
}

// It's as long after the edit's new start as it was after the old one, or as many days if all day.
spec fn is_shifted(
  start: LocalTime,
  new_start: LocalTime,
  old_start: LocalTime,
  original: Original,
) -> Bool {
  unit = if new_start.clock is :all_day { 86_400 } else { 1 }
  later = original.start.wall.floor_div(unit) - old_start.wall.floor_div(unit)
  start.wall == new_start.wall + later * unit and start.clock == new_start.clock
}

// It starts where the series put it, or follows an edit that moved one of the series' meetings.
pub spec fn has_real_start(meeting: Occurrence, series: Series, originals: Map<Int, Slot>) -> Bool {
  opaque
  originals.get(meeting.original.instant)?.start == meeting.slot.start
    or (meeting.edit_index is some(index)
      and series.edits.get(index) is some(change)
      and originals.has(change.original.instant)
      and change.slot.start != change.original.start)
}
