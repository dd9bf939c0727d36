// Lists a series' meetings in a stage, with its exceptions applied. Whenever the stage begins, the
// series is followed from its true start.
import time { DayNumber }
import ./cancellations { Cancellation, is_named, is_spared }
import ./findings { are_around_stage, names_a_repeat }
import ./note { Note }
import ./occurrences {
  Occurrence, are_different_meetings, has_real_start, is_edited, is_held, is_unedited,
}
import ./originals { originals_of }
import ./series { Series }
import ./slot { Slot }
import ./stage { Stage, is_due, is_past, is_too_early }
import ./zones { Zones }

// `earlier` has the meetings before the first day, and `next_day` is the day of the earliest that
// was left out after the end date.
pub data Expansion {
  occurrences: List<Occurrence>,
  earlier: List<Occurrence>,
  next_day: DayNumber?,
  notes: List<Note>,
}

pub fn expand(series: Series, stage: Stage, zones: Zones) -> Expansion {
  // Whatever the rules, the added dates and the edits say, no canceled meeting is listed.
  claim if succeeds {
    every occurrence in result.occurrences { is_spared(occurrence.original, series.canceled) }
  }

  // No meeting is listed twice, as it would be if an edit didn't replace it.
  claim if succeeds { are_different_meetings(result.occurrences) }

  // It lists just the meetings that the series has in the stage, and says if there's a later one.
  claim if succeeds {
    originals_of(series, stage, zones) returns originals
      and every meeting: Occurrence {
        result.occurrences.has(meeting)
          == (is_held(meeting, series, originals, zones)
            and not is_too_early(meeting.slot, stage)
            and not is_too_late(meeting, series, stage))
      }
      and (result.next_day is not none) == any meeting: Occurrence {
        is_held(meeting, series, originals, zones) and is_too_late(meeting, series, stage)
      }
  }

  // The series meets on its next day, and a stage that begins then misses no later meeting.
  claim if succeeds
      and originals_of(series, stage, zones) returns originals
      and result.next_day is some(day) {
    any meeting: Occurrence {
      is_held(meeting, series, originals, zones)
        and is_past(meeting.slot, stage)
        and meeting.slot.start.wall.floor_div(86_400) == day
    }
      and every meeting: Occurrence {
        if is_held(meeting, series, originals, zones) and is_past(meeting.slot, stage) {
          meeting.slot.start.wall >= day * 86_400
        }
      }
  }

  // Each meeting before the stage is set aside, once.
  claim if succeeds and originals_of(series, stage, zones) returns originals {
    are_different_meetings(result.earlier) and every meeting: Occurrence {
      result.earlier.has(meeting)
        == (is_held(meeting, series, originals, zones) and is_too_early(meeting.slot, stage))
    }
  }

  // A "this and future" edit moves a later meeting, even one that's canceled or outside the stage,
  // only if it moves a meeting of the series.
  claim if succeeds and originals_of(series, stage, zones) returns originals {
    every meeting: Occurrence {
      if is_unedited(meeting, series, originals, zones) {
        has_real_start(meeting, series, originals)
      }
    }
  }

  // A cancellation in the stage is reported, unless it names a meeting or a time of a rule.
  claim if succeeds and originals_of(series, stage, zones) returns originals {
    every cancellation in series.cancellations {
      result.notes.has(:unmatched(cancellation))
        or not is_due(cancellation.day, stage)
        or names_a_meeting(cancellation, series, originals, zones)
        or names_a_repeat(cancellation, series, stage, zones)
    }
  }

  // None is reported that's outside the stage, or that names a meeting.
  claim if succeeds and originals_of(series, stage, zones) returns originals {
    every note in result.notes {
      if note is :unmatched(cancellation) {
        series.cancellations.has(cancellation)
          and is_due(cancellation.day, stage)
          and not names_a_meeting(cancellation, series, originals, zones)
      }
    }
  }

  // An edit of a canceled meeting is reported just if it would start in the stage.
  claim if succeeds {
    every note: Note {
      if note is :canceled_edit(_, day) {
        result.notes.has(note) == (series.notes.has(note) and is_due(day, stage))
      }
    }
  }

  claim if succeeds {
    are_around_stage(result.notes, result.earlier, result.next_day, stage, zones)
  }

  originals = originals_of(series, stage, zones)
  candidates = occurrences.list(series, originals, zones)
  var notes = findings.from_reading(series, stage) + findings.on_stray_edits(series, originals)

  // Each list is finished with before the next is made, so that its memory can be freed.
  notes += findings.on_unmatched(series, candidates, stage, zones)
  live = candidates.filter(occurrence => not series.canceled.covers(occurrence.original))

  // Said once here, this needn't be found again for each claim.
  prove every meeting: Occurrence {
    live.has(meeting) == is_held(meeting, series, originals, zones)
  }

  notes += findings.on_ignored_dates(series, live)
  earlier = meetings_before(live, stage)
  may_be_later = stage.from is none and series.is_one_off()
  next_day = if may_be_later { none } else { first_day_after(live, stage) }
  notes += findings.around_stage(earlier, next_day, stage, zones)
  in_stage = live.filter(occurrence => {
    day = occurrence.slot.day()
    not stage.begins_after(day) and (may_be_later or not stage.ends_before(day))
  })

  // Only a canceled, an early or a late meeting is filtered out.
  prove every meeting in candidates {
    not is_spared(meeting.original, series.canceled)
      or is_too_early(meeting.slot, stage)
      or is_past(meeting.slot, stage)
      or in_stage.has(meeting)
  }

  Expansion { occurrences: in_stage, earlier, next_day, notes }
}

fn meetings_before(meetings: [Occurrence], stage: Stage) -> List<Occurrence> {
  claim if are_different_meetings(meetings) { are_different_meetings(result) }
  claim every meeting: Occurrence {
    result.has(meeting) == (meetings.has(meeting) and is_too_early(meeting.slot, stage))
  }

  meetings.filter(meeting => stage.begins_after(meeting.slot.day()))
}

fn first_day_after(meetings: [Occurrence], stage: Stage) -> DayNumber? {
  claim if result is some(day) {
    any meeting in meetings {
      is_past(meeting.slot, stage) and meeting.slot.start.wall.floor_div(86_400) == day
    }
  }

  claim every meeting in meetings {
    not is_past(meeting.slot, stage)
      or (result is some(day) and meeting.slot.start.wall >= day * 86_400)
  }

  meetings
    .filter(meeting => stage.ends_before(meeting.slot.day()))
    .map(meeting => meeting.slot.day())
    .min()
}

// The meeting may be an extra one, and may be canceled.
spec fn names_a_meeting(
  cancellation: Cancellation,
  series: Series,
  originals: Map<Int, Slot>,
  zones: Zones,
) -> Bool {
  any meeting: Occurrence {
    is_named(meeting.original, cancellation.target)
      and (is_edited(meeting, series, originals) or is_unedited(meeting, series, originals, zones))
  }
}

// Without a first day, the end date doesn't apply to an appointment that never repeated.
spec fn is_too_late(meeting: Occurrence, series: Series, stage: Stage) -> Bool {
  never_repeated = series.edits.size == 0
    and series.pattern is some(pattern)
    and pattern.rules.size == 0
    and pattern.added.size == 0
  is_past(meeting.slot, stage) and (stage.from is not none or not never_repeated)
}
