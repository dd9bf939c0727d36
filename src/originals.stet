// Follows a series' rules, to find where it first put its meetings. Only `follow` steps through a
// rule.
import time { Date }
import ./cancellations { Cancellation, Target, is_spared, strike_off }
import ./occurrences { Occurrence, is_placed, place }
import ./patterns { Pattern }
import ./repeats
import ./rule { Rule }
import ./rule_ends
import ./series { Series }
import ./series_clock { Original }
import ./slot { Slot, is_like }
import ./stage { Stage, is_past }
import ./times { LocalTime, Wall }
import ./zones { Zones }

// Returns the pattern's meetings by their instants. It goes far enough to reach every edit, since
// one may move a meeting back from after the end date, and then to see if the series is cut short.
pub fn originals_of(series: Series, stage: Stage, zones: Zones) -> Map<Int, Slot> {
  // It has the first meeting and the added ones. Any other is like the first, and later.
  claim if succeeds {
    match series.pattern {
      none => result.is_empty()
      some(pattern) => has_given_dates(result, pattern, zones) and are_from(result, pattern, zones)
    }
  }

  var originals = Map<Int, Slot>()
  some(pattern) = series.pattern else return originals
  originals[zones.instant(pattern.first.start)] = pattern.first
  for at, added in pattern.added {
    invariant are_from(originals, pattern, zones)
      and originals.has(zones.instant(pattern.first.start))
    invariant every done in pattern.added[..at] { originals.has(zones.instant(done.start)) }

    originals[zones.instant(added.start)] = added
  }

  horizon = horizon_of(pattern, stage)
  for rule in rules_of(series, pattern, horizon, zones) {
    if add_repeats(edit originals, rule, series, pattern, horizon, zones) is some(unclear) {
      fail rule_ends.unclear_problem(pattern, unclear)
    }
  }

  originals
}

// Returns the days through which the rules are followed. If the clocks skip one rule's time,
// another rule may have that meeting at a time after the end date, and then it belongs to the next
// stage. No zone can skip two whole days.
fn horizon_of(pattern: Pattern, stage: Stage) -> Stage {
  may_cross = pattern.rules.size >= 2 and pattern.first.start.clock is :zoned(_)
  if stage.from is none or not may_cross { return stage }
  Stage { ..stage, until: stage.until.plus_days(2) else Date { year: 9999, month: 12, day: 31 } }
}

// Returns the pattern's rules. An UNTIL that would have the calendar refused is read in the
// company's zone, if there is one, so each rule first has a trial.
fn rules_of(series: Series, pattern: Pattern, horizon: Stage, zones: Zones) -> List<Rule> {
  clock = pattern.first.start.clock
  if clock.is_absolute() or not zones.has_company() { return pattern.rules }

  // With no zone, where a meeting is moved to doesn't depend on the other originals.
  var no_originals = Map<Int, Slot>()
  pattern.rules.map(rule => {
    is_unclear = rule.until is not none
      and add_repeats(edit no_originals, rule, series, pattern, horizon, zones, is_trial: true)
        is not none
    if is_unclear { rule_ends.in_company(rule, clock, zones) } else { rule }
  })
}

// Adds the rule's meetings for as long as they could change the result. If its UNTIL leaves one of
// those unclear, it returns that one's start. A trial goes just as far, and adds nothing.
fn add_repeats(
  edit originals: Map<Int, Slot>,
  rule: Rule,
  series: Series,
  pattern: Pattern,
  horizon: Stage,
  zones: Zones,
  is_trial: Bool = false,
) -> Wall? {
  claim if succeeds and has_given_dates(old originals, pattern, zones) {
    has_given_dates(originals, pattern, zones)
  }

  claim if succeeds and pattern.rules.size > 0 and are_from(old originals, pattern, zones) {
    are_from(originals, pattern, zones)
  }

  follow(rule, pattern.first.start, zones, original => {
    invariant if has_given_dates(old originals, pattern, zones) {
      has_given_dates(originals, pattern, zones)
    }

    invariant if pattern.rules.size > 0 and are_from(old originals, pattern, zones) {
      are_from(originals, pattern, zones)
    }

    slot = Slot { ..pattern.first, start: original.start }
    if not (is_trial or originals.has(original.instant)) { originals[original.instant] = slot }
    needs_more(series, originals, original, slot, horizon)
  })
}

// Whether a rule's meetings after this one could still change the result.
fn needs_more(
  series: Series,
  originals: Map<Int, Slot>,
  original: Original,
  slot: Slot,
  horizon: Stage,
) -> Bool {
  // Once it says no, a later meeting has no edit, and is canceled or would be after the end date.
  claim if succeeds and not result and slot.start == original.start {
    every later: Occurrence {
      every unmoved: Slot {
        if later.original.instant > original.instant
            and unmoved.start == later.original.start
            and unmoved.start.wall > slot.start.wall
            and is_placed(later, unmoved, series, originals) {
          every change in series.edits { change.original.instant < later.original.instant }
            and (not is_spared(later.original, series.canceled) or is_past(later.slot, horizon))
        }
      }
    }
  }

  if series.edits.last() is some(last) and original.instant <= last.original.instant { return true }
  if series.canceled.after is some(instant) and original.instant >= instant { return false }
  if series.canceled.covers(original) { return true }

  // Placing a meeting is slow, and only a "this and future" edit could move this one.
  if series.onward.is_empty() { return not horizon.ends_before(slot.day()) }
  not horizon.ends_before(place(series, originals, original, slot).slot.day())
}

// Returns the cancellations' targets that are no time of a rule. It has to follow the rules again,
// since `originals_of` stops where the rest of the meetings are canceled, or moved past the end
// date. An UNTIL that's only unclear beyond there doesn't have the calendar refused.
pub fn beyond_rules(
  series: Series,
  listed: [Cancellation],
  stage: Stage,
  zones: Zones,
) -> Set<Target> {
  var sought = Set.of(listed.map(cancellation => cancellation.target))
  some(pattern) = series.pattern else return sought
  last_day = listed.map(cancellation => cancellation.day).max() else return sought
  first = pattern.first.start
  for rule in rules_of(series, pattern, horizon_of(pattern, stage), zones) {
    _ = follow(rule_ends.as_local(rule, first.clock), first, zones, original => {
      strike_off(edit sought, original)
      times.day_of(original.start.wall) <= last_day
    })
  }

  sought
}

// Passes a rule's times after `first` to `visit`, until that returns false or the rule ends. It
// also stops at a time that UNTIL leaves unclear, and returns that.
//
// A time that the clocks skip, such as 02:30, is the instant when they show 03:30. So if that's far
// enough, or past UNTIL, it still goes on to the times up to 03:30.
fn follow<E>(
  rule: Rule,
  first: LocalTime,
  zones: Zones,
  visit: fn(Original) -> Bool fails E,
) -> Wall? {
  var last_wall: Wall? = none, unclear: Wall? = none
  repeats.each_after(rule, first.wall, wall => {
    if last_wall is some(last) and wall > last { return false }
    start = LocalTime { wall, clock: first.clock }
    original = Original { start, instant: zones.instant(start) }
    verdict = rule_ends.judge(rule, original)
    if verdict is :unclear {
      unclear = wall
      return false
    }

    wants_more = verdict is :within and visit(original)
    if last_wall is none and not wants_more {
      last_wall = (zones.shown(original.instant, first.clock) else original.start).wall
    }

    last_wall != wall
  })

  unclear
}

spec fn has_given_dates(originals: Map<Int, Slot>, pattern: Pattern, zones: Zones) -> Bool {
  originals.has(zones.instant(pattern.first.start))
    and every added in pattern.added { originals.has(zones.instant(added.start)) }
}

spec fn are_from(originals: Map<Int, Slot>, pattern: Pattern, zones: Zones) -> Bool {
  every instant, slot in originals {
    zones.instant(slot.start) == instant and is_from(slot, pattern)
  }
}

spec fn is_from(slot: Slot, pattern: Pattern) -> Bool {
  slot == pattern.first
    or pattern.added.has(slot)
    or (pattern.rules.size > 0
      and is_like(slot, pattern.first)
      and slot.start.wall > pattern.first.start.wall)
}
