// Which meetings a series has, for the claims in expansion.stet. `originals` has those of its
// pattern, by their instants.
part of expansion

// Without a first day, the end date doesn't apply to an appointment that never repeated.
spec fn is_too_late(meeting: Occurrence, series: Series, stage: Stage) -> Bool {
  never_repeated = series.edits.size == 0
    and series.pattern is some(pattern)
    and pattern.rules.size == 0
    and pattern.added.size == 0
  is_past(meeting.slot, stage) and (stage.from is not none or not never_repeated)
}

// The meeting may be an extra one, and may be canceled.
spec fn names_a_meeting(
  cancellation: Cancellation,
  series: Series,
  originals: Map<Int, Slot>,
  zones: Zones,
) -> Bool {
  any meeting: Occurrence {
    is_named(meeting.original, cancellation.target)
      and (is_edited(meeting, series, originals) or is_unedited(meeting, series, originals, zones))
  }
}

// Like all of a rule's dates, those that `beyond_rules` goes by are only tested.
spec fn names_a_repeat(
  cancellation: Cancellation,
  series: Series,
  stage: Stage,
  zones: Zones,
) -> Bool {
  any sought: List<Cancellation> {
    sought.has(cancellation)
      and beyond_rules(series, sought, stage, zones) returns beyond
      and not beyond.has(cancellation.target)
  }
}
