// Which meetings a series has, for the claims in expansion.stet. `originals` has those of its
// pattern, by their instants.
part of expansion

spec fn are_different_meetings(meetings: [Occurrence]) -> Bool {
  every j in 0..meetings.size {
    every i in 0..j { meetings[i].original.instant != meetings[j].original.instant }
  }
}

// Whether the series has this meeting, at this time and with these details.
spec fn is_held(
  meeting: Occurrence,
  series: Series,
  originals: Map<Int, Slot>,
  zones: Zones,
) -> Bool {
  is_spared(meeting.original, series.canceled)
    and (is_edited(meeting, series, originals) or is_unedited(meeting, series, originals, zones))
}

spec fn is_edited(meeting: Occurrence, series: Series, originals: Map<Int, Slot>) -> Bool {
  meeting.edit_index is some(index)
    and series.edits.get(index) is some(change)
    and not change.is_onward
    and meeting.original == change.original
    and meeting.slot == change.slot
    and not is_past_rule(change.original, series, originals)
}

spec fn is_past_rule(original: Original, series: Series, originals: Map<Int, Slot>) -> Bool {
  series.pattern is some(pattern)
    and pattern.rules.size > 0
    and originals.size > 0
    and every instant, _ in originals { instant < original.instant }
}

spec fn is_unedited(
  meeting: Occurrence,
  series: Series,
  originals: Map<Int, Slot>,
  zones: Zones,
) -> Bool {
  originals.get(meeting.original.instant) is some(slot)
    and series.pattern is some(pattern)
    and meeting.original
      == original_at(slot.start, meeting.original.instant, pattern.first.start.clock, zones)
    and every change in series.edits {
      change.is_onward or change.original.instant != meeting.original.instant
    }
    and is_placed(meeting, slot, series, originals)
}

// The meeting follows the last "this and future" edit before it. If there's none, it has `slot`.
spec fn is_placed(
  meeting: Occurrence,
  slot: Slot,
  series: Series,
  originals: Map<Int, Slot>,
) -> Bool {
  index = meeting.edit_index
    else return meeting.slot == slot
      and every change in series.edits { not reaches(change, meeting.original) }
  series.edits.get(index) is some(change)
    and reaches(change, meeting.original)
    and every later in index + 1..series.edits.size {
      not reaches(series.edits[later], meeting.original)
    }
    and follows(meeting.slot, change, originals, meeting.original, slot)
}

spec fn reaches(change: Edit, original: Original) -> Bool {
  change.is_onward and change.original.instant < original.instant
}

// A later meeting keeps its start, and its length, unless the edit changed its own meeting's.
spec fn follows(
  slot: Slot,
  change: Edit,
  originals: Map<Int, Slot>,
  original: Original,
  unedited: Slot,
) -> Bool {
  replaced = originals.get(change.original.instant)
    else Slot { ..unedited, start: change.original.start }
  is_resized = change.slot.length != replaced.length
    or (slot.start.clock is :all_day) != (unedited.start.clock is :all_day)
  slot.end_clock == change.slot.end_clock
    and slot.length == (if is_resized { change.slot.length } else { unedited.length })
    and if change.slot.start == change.original.start {
      slot.start == unedited.start
    } else {
      is_local = replaced.start.clock == change.original.start.clock
      from = if is_local { replaced.start } else { change.original.start }
      is_shifted(slot.start, change.slot.start, from, original)
    }
}

// It's as long after the edit's new start as it was after the old one, or as many days if all day.
spec fn is_shifted(start: LocalTime, to: LocalTime, from: LocalTime, original: Original) -> Bool {
  unit = if to.clock is :all_day { 86_400 } else { 1 }
  later = original.start.wall.floor_div(unit) - from.wall.floor_div(unit)
  start.wall == to.wall + later * unit and start.clock == to.clock
}

// It starts where the series put it, or follows an edit that moved one of the series' meetings.
spec fn has_real_start(meeting: Occurrence, series: Series, originals: Map<Int, Slot>) -> Bool {
  opaque
  originals.get(meeting.original.instant)?.start == meeting.slot.start
    or (meeting.edit_index is some(index)
      and series.edits.get(index) is some(change)
      and originals.has(change.original.instant)
      and change.slot.start != change.original.start)
}

// Whether two slots differ in nothing but when they start.
pub spec fn is_like(slot: Slot, other: Slot) -> Bool {
  slot.start.clock == other.start.clock
    and slot.length == other.length
    and slot.end_clock == other.end_clock
}

// Without a first day, the end date doesn't apply to an appointment that never repeated.
spec fn is_too_late(meeting: Occurrence, series: Series, stage: Stage) -> Bool {
  never_repeated = series.edits.size == 0
    and series.pattern is some(pattern)
    and pattern.rules.size == 0
    and pattern.added.size == 0
  is_past(meeting.slot, stage) and (stage.from is not none or not never_repeated)
}

// A zone is a whole number of quarters of an hour from UTC. The day that begins at its midnight is
// included, and a second earlier it isn't. 23:59:59 in UTC stands for the end of that date
// anywhere.
spec fn is_taken_for_midnight(end: LocalTime, day: LocalTime) -> Bool {
  (end.wall + 1).floor_mod(86_400) == 0
    or end.wall == day.wall
    or (end.wall.floor_mod(900) == 0 and day.wall < end.wall)
    or ((end.wall + 1).floor_mod(900) == 0 and day.wall > end.wall)
}

spec fn has_given_dates(originals: Map<Int, Slot>, pattern: Pattern, zones: Zones) -> Bool {
  originals.has(zones.instant(pattern.first.start))
    and every added in pattern.added { originals.has(zones.instant(added.start)) }
}

spec fn are_from(originals: Map<Int, Slot>, pattern: Pattern, zones: Zones) -> Bool {
  every instant, slot in originals {
    zones.instant(slot.start) == instant and is_from(slot, pattern)
  }
}

spec fn is_from(slot: Slot, pattern: Pattern) -> Bool {
  slot == pattern.first
    or pattern.added.has(slot)
    or (pattern.rules.size > 0
      and is_like(slot, pattern.first)
      and slot.start.wall > pattern.first.start.wall)
}

// The meeting may be an extra one, and may be canceled.
spec fn names_a_meeting(
  cancellation: Cancellation,
  series: Series,
  originals: Map<Int, Slot>,
  zones: Zones,
) -> Bool {
  any meeting: Occurrence {
    is_named(meeting.original, cancellation.target)
      and (is_edited(meeting, series, originals) or is_unedited(meeting, series, originals, zones))
  }
}

// Like all of a rule's dates, those that `beyond_rules` goes by are only tested.
spec fn names_a_repeat(
  cancellation: Cancellation,
  series: Series,
  stage: Stage,
  zones: Zones,
) -> Bool {
  any sought: List<Cancellation> {
    sought.has(cancellation)
      and beyond_rules(series, sought, stage, zones) returns beyond
      and not beyond.has(cancellation.target)
  }
}
