// Lists a series' meetings in a stage, with its exceptions applied. Whenever the stage begins, the
// series is followed from its true start.
part proofs/expansion

import time { DayNumber }
import ./cancellations { Cancellation, is_named, is_spared, strike_off }
import ./details
import ./ical { Property }
import ./occurrences {
  Occurrence, Stray, are_different_meetings, has_real_start, is_edited, is_held, is_unedited,
}
import ./originals { beyond_rules, originals_of }
import ./patterns { dates_of }
import ./series { Series }
import ./series_clock { original_at }
import ./slot { Slot }
import ./stage { Stage, is_due, is_past, is_too_early }
import ./zones { Zones }

// `earlier` has the meetings before the first day, and `next_day` is the day of the earliest that
// was left out after the end date. `unmatched` has the cancellations in the stage that name no
// meeting, and `ignored` the dates on edits.
pub data Expansion {
  occurrences: List<Occurrence>,
  earlier: List<Occurrence>,
  next_day: DayNumber?,
  strays: List<Stray>,
  unmatched: List<Cancellation>,
  ignored: List<Property>,
}

pub fn expand(series: Series, stage: Stage, zones: Zones) -> Expansion {
  // Whatever the rules, the added dates and the edits say, no canceled meeting is listed.
  claim if succeeds {
    every occurrence in result.occurrences { is_spared(occurrence.original, series.canceled) }
  }

  // No meeting is listed twice, as it would be if an edit didn't replace it.
  claim if succeeds { are_different_meetings(result.occurrences) }

  // It lists just the meetings that the series has in the stage, and says if there's a later one.
  claim if succeeds {
    originals_of(series, stage, zones) returns originals
      and every meeting: Occurrence {
        result.occurrences.has(meeting)
          == (is_held(meeting, series, originals, zones)
            and not is_too_early(meeting.slot, stage)
            and not is_too_late(meeting, series, stage))
      }
      and (result.next_day is not none) == any meeting: Occurrence {
        is_held(meeting, series, originals, zones) and is_too_late(meeting, series, stage)
      }
  }

  // The series meets on its next day, and a stage that begins then misses no later meeting.
  claim if succeeds
      and originals_of(series, stage, zones) returns originals
      and result.next_day is some(day) {
    any meeting: Occurrence {
      is_held(meeting, series, originals, zones)
        and is_past(meeting.slot, stage)
        and meeting.slot.start.wall.floor_div(86_400) == day
    }
      and every meeting: Occurrence {
        if is_held(meeting, series, originals, zones) and is_past(meeting.slot, stage) {
          meeting.slot.start.wall >= day * 86_400
        }
      }
  }

  // Each meeting before the stage is set aside, once.
  claim if succeeds and originals_of(series, stage, zones) returns originals {
    are_different_meetings(result.earlier) and every meeting: Occurrence {
      result.earlier.has(meeting)
        == (is_held(meeting, series, originals, zones) and is_too_early(meeting.slot, stage))
    }
  }

  // Whatever else is edited, a meeting that nobody touched is still there as it was.
  claim if succeeds
      and originals_of(series, stage, zones) returns originals
      and series.pattern is some(pattern) {
    every instant, slot in originals {
      if original_at(slot.start, instant, pattern.first.start.clock, zones) returns original {
        is_touched = not is_spared(original, series.canceled) or any change in series.edits {
          change.original.instant == instant
            or (change.is_onward and change.original.instant < instant)
        }

        is_touched
          or is_too_early(slot, stage)
          or is_past(slot, stage)
          or result.occurrences.has(Occurrence { original, slot, edit_index: none })
      }
    }
  }

  // A "this and future" edit moves a later meeting, even one that's canceled or outside the stage,
  // only if it moves a meeting of the series.
  claim if succeeds and originals_of(series, stage, zones) returns originals {
    every meeting: Occurrence {
      if is_unedited(meeting, series, originals, zones) {
        has_real_start(meeting, series, originals)
      }
    }
  }

  // A cancellation in the stage is reported, unless it names a meeting or a time of a rule.
  claim if succeeds and originals_of(series, stage, zones) returns originals {
    every cancellation in series.cancellations {
      result.unmatched.has(cancellation)
        or not is_due(cancellation.day, stage)
        or names_a_meeting(cancellation, series, originals, zones)
        or names_a_repeat(cancellation, series, stage, zones)
    }
  }

  // None is reported that's outside the stage, or that names a meeting.
  claim if succeeds and originals_of(series, stage, zones) returns originals {
    every cancellation in result.unmatched {
      series.cancellations.has(cancellation)
        and is_due(cancellation.day, stage)
        and not names_a_meeting(cancellation, series, originals, zones)
    }
  }

  originals = originals_of(series, stage, zones)
  candidates = occurrences.list(series, originals, zones)
  strays = occurrences.strays(series, originals)

  // Each list is finished with before the next is made, so that its memory can be freed.
  unmatched = unmatched_cancellations(series, candidates, stage, zones)
  live = candidates.filter(occurrence => not series.canceled.covers(occurrence.original))

  // Said once here, this needn't be found again for each claim.
  prove every meeting: Occurrence {
    live.has(meeting) == is_held(meeting, series, originals, zones)
  }

  ignored = ignored_dates(series, live)
  earlier = meetings_before(live, stage)
  may_be_later = stage.from is none and series.is_one_off()
  next_day = if may_be_later { none } else { first_day_after(live, stage) }
  occurrences = live.filter(occurrence => {
    not stage.begins_after(occurrence.slot.day())
      and (may_be_later or not stage.ends_before(occurrence.slot.day()))
  })

  // Only a canceled, an early or a late meeting is filtered out.
  prove every meeting in candidates {
    not is_spared(meeting.original, series.canceled)
      or is_too_early(meeting.slot, stage)
      or is_past(meeting.slot, stage)
      or occurrences.has(meeting)
  }

  Expansion { occurrences, earlier, next_day, strays, unmatched, ignored }
}

fn meetings_before(meetings: [Occurrence], stage: Stage) -> List<Occurrence> {
  claim if are_different_meetings(meetings) { are_different_meetings(result) }
  claim every meeting: Occurrence {
    result.has(meeting) == (meetings.has(meeting) and is_too_early(meeting.slot, stage))
  }

  meetings.filter(meeting => stage.begins_after(meeting.slot.day()))
}

fn first_day_after(meetings: [Occurrence], stage: Stage) -> DayNumber? {
  claim if result is some(day) {
    any meeting in meetings {
      is_past(meeting.slot, stage) and meeting.slot.start.wall.floor_div(86_400) == day
    }
  }

  claim every meeting in meetings {
    not is_past(meeting.slot, stage)
      or (result is some(day) and meeting.slot.start.wall >= day * 86_400)
  }

  meetings
    .filter(meeting => stage.ends_before(meeting.slot.day()))
    .map(meeting => meeting.slot.day())
    .min()
}

// Returns the rules and dates on the meetings' own edits, apart from copies of the main event's.
fn ignored_dates(series: Series, meetings: [Occurrence]) -> List<Property> {
  applied = meetings.filter_map(meeting => meeting.edit_index)
  on_edits = applied
    .filter(index => not series.edits[index].is_onward)
    .flat_map(index => dates_of(series.edits[index].event))
  some(pattern) = series.pattern else return on_edits
  on_main = Set.of(dates_of(pattern.event).map(property => details.canonical_line(property)))
  on_edits.filter(property => not on_main.has(details.canonical_line(property)))
}

// `meetings` includes the canceled ones.
fn unmatched_cancellations(
  series: Series,
  meetings: [Occurrence],
  stage: Stage,
  zones: Zones,
) -> List<Cancellation> {
  claim if succeeds {
    every cancellation in series.cancellations {
      result.has(cancellation)
        or not is_due(cancellation.day, stage)
        or any meeting in meetings { is_named(meeting.original, cancellation.target) }
        or names_a_repeat(cancellation, series, stage, zones)
    }
  }

  claim if succeeds {
    every cancellation in result {
      series.cancellations.has(cancellation)
        and is_due(cancellation.day, stage)
        and every meeting in meetings { not is_named(meeting.original, cancellation.target) }
    }
  }

  due = series.cancellations.filter(cancellation => stage.has(cancellation.day))
  var sought = Set.of(due.map(cancellation => cancellation.target))
  for at, meeting in meetings {
    invariant every cancellation in due {
      sought.has(cancellation.target)
        == not any done in meetings[..at] { is_named(done.original, cancellation.target) }
    }

    if sought.is_empty() { break }
    strike_off(edit sought, meeting.original)
  }

  left = due.filter(cancellation => sought.has(cancellation.target))
  beyond = beyond_rules(series, left, stage, zones)
  left.filter(cancellation => beyond.has(cancellation.target))
}

// Returns the lines of the edits that would start in the stage, if their meetings weren't canceled.
pub fn canceled_edits(series: Series, stage: Stage) -> List<Int> {
  claim every line: Int {
    result.has(line)
      == any change in series.canceled_edits { change.line == line and is_due(change.day, stage) }
  }

  series.canceled_edits.filter(change => stage.has(change.day)).map(change => change.line)
}
