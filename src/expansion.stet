// Lists a series' meetings in a stage, with its exceptions applied. Whenever the stage begins, the
// series is followed from its true start.
part proofs/expansion

import time { Date, DayNumber }
import ./cancellations { Cancellation, Target, is_named, is_spared }
import ./details
import ./ical { Problem, Property }
import ./occurrences {
  Occurrence, Stray, are_different_meetings, has_real_start, is_edited, is_held, is_placed,
  is_unedited, place,
}
import ./patterns { Pattern, dates_of }
import ./repeats
import ./rule { Rule }
import ./series { Series }
import ./series_clock { Original, original_at }
import ./slot { Slot, is_like }
import ./stage { Stage, is_due, is_past, is_too_early }
import ./times { LocalTime, Wall, day_seconds }
import ./zones { Zones }

// `earlier` has the meetings before the first day, and `next_day` is the day of the earliest that
// was left out after the end date. `unmatched` has the cancellations in the stage that name no
// meeting, and `ignored` the dates on edits.
pub data Expansion {
  occurrences: List<Occurrence>,
  earlier: List<Occurrence>,
  next_day: DayNumber?,
  strays: List<Stray>,
  unmatched: List<Cancellation>,
  ignored: List<Property>,
}

pub fn expand(series: Series, stage: Stage, zones: Zones) -> Expansion {
  // Whatever the rules, the added dates and the edits say, no canceled meeting is listed.
  claim if succeeds {
    every occurrence in result.occurrences { is_spared(occurrence.original, series.canceled) }
  }

  // No meeting is listed twice, as it would be if an edit didn't replace it.
  claim if succeeds { are_different_meetings(result.occurrences) }

  // It lists just the meetings that the series has in the stage, and says if there's a later one.
  claim if succeeds {
    originals_of(series, stage, zones) returns originals
      and every meeting: Occurrence {
        result.occurrences.has(meeting)
          == (is_held(meeting, series, originals, zones)
            and not is_too_early(meeting.slot, stage)
            and not is_too_late(meeting, series, stage))
      }
      and (result.next_day is not none) == any meeting: Occurrence {
        is_held(meeting, series, originals, zones) and is_too_late(meeting, series, stage)
      }
  }

  // The series meets on its next day, and a stage that begins then misses no later meeting.
  claim if succeeds
      and originals_of(series, stage, zones) returns originals
      and result.next_day is some(day) {
    any meeting: Occurrence {
      is_held(meeting, series, originals, zones)
        and is_past(meeting.slot, stage)
        and meeting.slot.start.wall.floor_div(86_400) == day
    }
      and every meeting: Occurrence {
        if is_held(meeting, series, originals, zones) and is_past(meeting.slot, stage) {
          meeting.slot.start.wall >= day * 86_400
        }
      }
  }

  // Each meeting before the stage is set aside, once.
  claim if succeeds and originals_of(series, stage, zones) returns originals {
    are_different_meetings(result.earlier) and every meeting: Occurrence {
      result.earlier.has(meeting)
        == (is_held(meeting, series, originals, zones) and is_too_early(meeting.slot, stage))
    }
  }

  // Whatever else is edited, a meeting that nobody touched is still there as it was.
  claim if succeeds
      and originals_of(series, stage, zones) returns originals
      and series.pattern is some(pattern) {
    every instant, slot in originals {
      if original_at(slot.start, instant, pattern.first.start.clock, zones) returns original {
        is_touched = not is_spared(original, series.canceled) or any change in series.edits {
          change.original.instant == instant
            or (change.is_onward and change.original.instant < instant)
        }

        is_touched
          or is_too_early(slot, stage)
          or is_past(slot, stage)
          or result.occurrences.has(Occurrence { original, slot, edit_index: none })
      }
    }
  }

  // A "this and future" edit moves a later meeting, even one that's canceled or outside the stage,
  // only if it moves a meeting of the series.
  claim if succeeds and originals_of(series, stage, zones) returns originals {
    every meeting: Occurrence {
      if is_unedited(meeting, series, originals, zones) {
        has_real_start(meeting, series, originals)
      }
    }
  }

  // A cancellation in the stage is reported, unless it names a meeting or a time of a rule.
  claim if succeeds and originals_of(series, stage, zones) returns originals {
    every cancellation in series.cancellations {
      result.unmatched.has(cancellation)
        or not is_due(cancellation.day, stage)
        or names_a_meeting(cancellation, series, originals, zones)
        or names_a_repeat(cancellation, series, stage, zones)
    }
  }

  // None is reported that's outside the stage, or that names a meeting.
  claim if succeeds and originals_of(series, stage, zones) returns originals {
    every cancellation in result.unmatched {
      series.cancellations.has(cancellation)
        and is_due(cancellation.day, stage)
        and not names_a_meeting(cancellation, series, originals, zones)
    }
  }

  originals = originals_of(series, stage, zones)
  candidates = occurrences.list(series, originals, zones)
  strays = occurrences.strays(series, originals)

  // Each list is finished with before the next is made, so that its memory can be freed.
  unmatched = unmatched_cancellations(series, candidates, stage, zones)
  live = candidates.filter(occurrence => not series.canceled.covers(occurrence.original))

  // Said once here, this needn't be found again for each claim.
  prove every meeting: Occurrence {
    live.has(meeting) == is_held(meeting, series, originals, zones)
  }

  ignored = ignored_dates(series, live)
  earlier = meetings_before(live, stage)
  may_be_later = stage.from is none and series.is_one_off()
  next_day = if may_be_later { none } else { first_day_after(live, stage) }
  occurrences = live.filter(occurrence => {
    not stage.begins_after(occurrence.slot.day())
      and (may_be_later or not stage.ends_before(occurrence.slot.day()))
  })

  // Only a canceled, an early or a late meeting is filtered out.
  prove every meeting in candidates {
    not is_spared(meeting.original, series.canceled)
      or is_too_early(meeting.slot, stage)
      or is_past(meeting.slot, stage)
      or occurrences.has(meeting)
  }

  Expansion { occurrences, earlier, next_day, strays, unmatched, ignored }
}

fn meetings_before(meetings: [Occurrence], stage: Stage) -> List<Occurrence> {
  claim if are_different_meetings(meetings) { are_different_meetings(result) }
  claim every meeting: Occurrence {
    result.has(meeting) == (meetings.has(meeting) and is_too_early(meeting.slot, stage))
  }

  meetings.filter(meeting => stage.begins_after(meeting.slot.day()))
}

fn first_day_after(meetings: [Occurrence], stage: Stage) -> DayNumber? {
  claim if result is some(day) {
    any meeting in meetings {
      is_past(meeting.slot, stage) and meeting.slot.start.wall.floor_div(86_400) == day
    }
  }

  claim every meeting in meetings {
    not is_past(meeting.slot, stage)
      or (result is some(day) and meeting.slot.start.wall >= day * 86_400)
  }

  meetings
    .filter(meeting => stage.ends_before(meeting.slot.day()))
    .map(meeting => meeting.slot.day())
    .min()
}

// Returns the rules and dates on the meetings' own edits, apart from copies of the main event's.
fn ignored_dates(series: Series, meetings: [Occurrence]) -> List<Property> {
  applied = meetings.filter_map(meeting => meeting.edit_index)
  on_edits = applied
    .filter(index => not series.edits[index].is_onward)
    .flat_map(index => dates_of(series.edits[index].event))
  some(pattern) = series.pattern else return on_edits
  on_main = Set.of(dates_of(pattern.event).map(property => details.canonical_line(property)))
  on_edits.filter(property => not on_main.has(details.canonical_line(property)))
}

// `meetings` includes the canceled ones.
fn unmatched_cancellations(
  series: Series,
  meetings: [Occurrence],
  stage: Stage,
  zones: Zones,
) -> List<Cancellation> {
  claim if succeeds {
    every cancellation in series.cancellations {
      result.has(cancellation)
        or not is_due(cancellation.day, stage)
        or any meeting in meetings { is_named(meeting.original, cancellation.target) }
        or names_a_repeat(cancellation, series, stage, zones)
    }
  }

  claim if succeeds {
    every cancellation in result {
      series.cancellations.has(cancellation)
        and is_due(cancellation.day, stage)
        and every meeting in meetings { not is_named(meeting.original, cancellation.target) }
    }
  }

  due = series.cancellations.filter(cancellation => stage.has(cancellation.day))
  var sought = Set.of(due.map(cancellation => cancellation.target))
  for at, meeting in meetings {
    invariant every cancellation in due {
      sought.has(cancellation.target)
        == not any done in meetings[..at] { is_named(done.original, cancellation.target) }
    }

    if sought.is_empty() { break }
    strike_off(edit sought, meeting.original)
  }

  left = due.filter(cancellation => sought.has(cancellation.target))
  beyond = beyond_rules(series, left, stage, zones)
  left.filter(cancellation => beyond.has(cancellation.target))
}

// Returns the cancellations' targets that are no time of a rule. It has to follow the rules again,
// since `originals_of` stops where the rest of the meetings are canceled, or moved past the end
// date.
fn beyond_rules(
  series: Series,
  cancellations: [Cancellation],
  stage: Stage,
  zones: Zones,
) -> Set<Target> {
  var sought = Set.of(cancellations.map(cancellation => cancellation.target))
  (some(pattern), some(last_day)) =
    (series.pattern, cancellations.map(cancellation => cancellation.day).max()) else return sought
  for repeat_rule in rules_of(series, pattern, stage, zones) {
    each_repeat(repeat_rule, pattern.first.start, zones, original => {
      if is_past_until(repeat_rule, original) { return false }
      strike_off(edit sought, original)
      times.day_of(original.start.wall) <= last_day
    })
  }

  sought
}

fn strike_off(edit sought: Set<Target>, original: Original) {
  claim every target: Target {
    sought.has(target) == ((old sought).has(target) and not is_named(original, target))
  }

  sought.swap_remove(:instant(original.instant))
  sought.swap_remove(:day(times.day_of(original.start.wall)))
}

// Returns the lines of the edits that would start in the stage, if their meetings weren't canceled.
pub fn canceled_edits(series: Series, stage: Stage) -> List<Int> {
  claim every line: Int {
    result.has(line)
      == any change in series.canceled_edits { change.line == line and is_due(change.day, stage) }
  }

  series.canceled_edits.filter(change => stage.has(change.day)).map(change => change.line)
}

// Returns the pattern's meetings by their instants. It goes far enough to reach every edit, since
// one may move a meeting back from after the end date, and then to see if the series is cut short.
fn originals_of(series: Series, stage: Stage, zones: Zones) -> Map<Int, Slot> {
  // It has the first meeting and the added ones. Any other is like the first, and later.
  claim if succeeds {
    match series.pattern {
      none => result.is_empty()
      some(pattern) => has_given_dates(result, pattern, zones) and are_from(result, pattern, zones)
    }
  }

  var originals = Map<Int, Slot>()
  some(pattern) = series.pattern else return originals
  originals[zones.instant(pattern.first.start)] = pattern.first
  for at, added in pattern.added {
    invariant are_from(originals, pattern, zones)
      and originals.has(zones.instant(pattern.first.start))
    invariant every done in pattern.added[..at] { originals.has(zones.instant(done.start)) }

    originals[zones.instant(added.start)] = added
  }

  horizon = horizon_of(pattern, stage)
  for repeat_rule in rules_of(series, pattern, stage, zones) {
    invariant has_given_dates(originals, pattern, zones) and are_from(originals, pattern, zones)

    each_repeat(repeat_rule, pattern.first.start, zones, original => {
      invariant has_given_dates(originals, pattern, zones) and are_from(originals, pattern, zones)

      if repeat_rule.until is some(end) and is_unclear_end(end, original.start) {
        fail Problem {
          line: pattern.event.line,
          message: "this series has no time zone, so its UNTIL in UTC doesn't say"
            + " if it meets on {times.date_of(original.start.wall)}. Give one with --zone",
        }
      }

      if is_past_until(repeat_rule, original) { return false }
      slot = Slot { ..pattern.first, start: original.start }
      if not originals.has(original.instant) { originals[original.instant] = slot }
      needs_more(series, originals, original, slot, horizon)
    })
  }

  originals
}

// Returns the days through which the rules are followed. If the clocks skip one rule's time,
// another rule may have that meeting at a time after the end date, and then it belongs to the next
// stage. No zone can skip two whole days.
fn horizon_of(pattern: Pattern, stage: Stage) -> Stage {
  may_cross = pattern.rules.size >= 2 and pattern.first.start.clock is :zoned(_)
  if stage.from is none or not may_cross { return stage }
  Stage { ..stage, until: stage.until.plus_days(2) else Date { year: 9999, month: 12, day: 31 } }
}

// Passes a rule's times after `first` to `visit`, until that returns false. A time that the clocks
// skip, such as 02:30, is the instant when they show 03:30. So if that's far enough, it still gets
// the times up to 03:30.
fn each_repeat<E>(
  repeat_rule: Rule,
  first: LocalTime,
  zones: Zones,
  visit: fn(Original) -> Bool fails E,
) {
  var last_wall: Wall? = none
  repeats.each_after(repeat_rule, first.wall, wall => {
    if last_wall is some(last) and wall > last { return false }
    start = LocalTime { wall, clock: first.clock }
    original = Original { start, instant: zones.instant(start) }
    wants_more = visit(original)
    if last_wall is none and not wants_more {
      last_wall = (zones.shown(original.instant, first.clock) else original.start).wall
    }

    last_wall != wall
  })
}

fn is_past_until(repeat_rule: Rule, original: Original) -> Bool {
  some(end) = repeat_rule.until else return false
  if end.clock is :utc { return original.instant > end.wall }
  original.start.wall > times.last_second(end).wall
}

// Returns the pattern's rules. An UNTIL that `originals_of` would refuse is read in the company's
// zone, if there is one.
fn rules_of(series: Series, pattern: Pattern, stage: Stage, zones: Zones) -> List<Rule> {
  pattern.rules.map(repeat_rule => {
    some(end) = repeat_rule.until else return repeat_rule
    if not (zones.has_company() and meets_unclear_end(series, pattern, repeat_rule, stage, zones)) {
      return repeat_rule
    }

    Rule { ..repeat_rule, until: zones.in_company(end, pattern.first.start.clock) else end }
  })
}

// Whether the rule's UNTIL leaves a meeting unclear that could change the result.
fn meets_unclear_end(
  series: Series,
  pattern: Pattern,
  repeat_rule: Rule,
  stage: Stage,
  zones: Zones,
) -> Bool {
  if pattern.first.start.clock.is_absolute() { return false }

  var is_unclear = false
  each_repeat(repeat_rule, pattern.first.start, zones, original => {
    is_unclear = repeat_rule.until is some(end) and is_unclear_end(end, original.start)

    // With no zone, where a meeting is moved to doesn't depend on the other originals.
    slot = Slot { ..pattern.first, start: original.start }
    not is_unclear
      and not is_past_until(repeat_rule, original)
      and needs_more(series, Map(), original, slot, stage)
  })

  is_unclear
}

// Whether it would take a zone, which the series doesn't have, to say if `start` is past `end`.
fn is_unclear_end(end: LocalTime, start: LocalTime) -> Bool {
  // If it says no for an all-day meeting, every zone agrees with UTC on whether the series has it,
  // or else `end` is taken for a midnight.
  claim if not result and end.clock is :utc and start.clock is :all_day {
    is_taken_for_midnight(end, start) or every offset in -12 * 3600..=14 * 3600 {
      (start.wall > end.wall + offset) == (start.wall > end.wall)
    }
  }

  if end.clock is not :utc or start.clock.is_absolute() { return false }

  // A Z is often just added to the last meeting's time, or to the end of its day.
  ahead = start.wall - end.wall
  if ahead == 0 or times.second_of_day(end.wall) == day_seconds - 1 { return false }

  // Some zone's midnight includes the day that begins then, and the second before it doesn't. Every
  // zone has its midnight on a whole quarter of an hour in UTC.
  midnight = if ahead > 0 { end.wall + 1 } else { end.wall }
  if start.clock is :all_day and midnight % (15 * 60) == 0 { return false }

  -12 * 3600 <= ahead <= 14 * 3600  // The range of the world's zones.
}

// Whether a rule's meetings after this one could still change the result.
fn needs_more(
  series: Series,
  originals: Map<Int, Slot>,
  original: Original,
  slot: Slot,
  stage: Stage,
) -> Bool {
  // Once it says no, a later meeting has no edit, and is canceled or would be after the end date.
  claim if succeeds and not result and slot.start == original.start {
    every later: Occurrence {
      every unmoved: Slot {
        if later.original.instant > original.instant
            and unmoved.start == later.original.start
            and unmoved.start.wall > slot.start.wall
            and is_placed(later, unmoved, series, originals) {
          every change in series.edits { change.original.instant < later.original.instant }
            and (not is_spared(later.original, series.canceled) or is_past(later.slot, stage))
        }
      }
    }
  }

  if series.edits.last() is some(last) and original.instant <= last.original.instant { return true }
  if series.canceled.after is some(instant) and original.instant >= instant { return false }
  series.canceled.covers(original)
    or not stage.ends_before(place(series, originals, original, slot).slot.day())
}
