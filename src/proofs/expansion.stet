// Which meetings a series has, for the claims in expansion.stet. `originals` has those of its
// pattern, by their instants.
part of expansion

// Without a first day, the end date doesn't apply to an appointment that never repeated.
spec fn is_too_late(meeting: Occurrence, series: Series, stage: Stage) -> Bool {
  never_repeated = series.edits.size == 0
    and series.pattern is some(pattern)
    and pattern.rules.size == 0
    and pattern.added.size == 0
  is_past(meeting.slot, stage) and (stage.from is not none or not never_repeated)
}

// A zone is a whole number of quarters of an hour from UTC. The day that begins at its midnight is
// included, and a second earlier it isn't. 23:59:59 in UTC stands for the end of that date
// anywhere.
spec fn is_taken_for_midnight(end: LocalTime, day: LocalTime) -> Bool {
  (end.wall + 1).floor_mod(86_400) == 0
    or end.wall == day.wall
    or (end.wall.floor_mod(900) == 0 and day.wall < end.wall)
    or ((end.wall + 1).floor_mod(900) == 0 and day.wall > end.wall)
}

spec fn has_given_dates(originals: Map<Int, Slot>, pattern: Pattern, zones: Zones) -> Bool {
  originals.has(zones.instant(pattern.first.start))
    and every added in pattern.added { originals.has(zones.instant(added.start)) }
}

spec fn are_from(originals: Map<Int, Slot>, pattern: Pattern, zones: Zones) -> Bool {
  every instant, slot in originals {
    zones.instant(slot.start) == instant and is_from(slot, pattern)
  }
}

spec fn is_from(slot: Slot, pattern: Pattern) -> Bool {
  slot == pattern.first
    or pattern.added.has(slot)
    or (pattern.rules.size > 0
      and is_like(slot, pattern.first)
      and slot.start.wall > pattern.first.start.wall)
}

// The meeting may be an extra one, and may be canceled.
spec fn names_a_meeting(
  cancellation: Cancellation,
  series: Series,
  originals: Map<Int, Slot>,
  zones: Zones,
) -> Bool {
  any meeting: Occurrence {
    is_named(meeting.original, cancellation.target)
      and (is_edited(meeting, series, originals) or is_unedited(meeting, series, originals, zones))
  }
}

// Like all of a rule's dates, those that `beyond_rules` goes by are only tested.
spec fn names_a_repeat(
  cancellation: Cancellation,
  series: Series,
  stage: Stage,
  zones: Zones,
) -> Bool {
  any sought: List<Cancellation> {
    sought.has(cancellation)
      and beyond_rules(series, sought, stage, zones) returns beyond
      and not beyond.has(cancellation.target)
  }
}
