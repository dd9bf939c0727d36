// Lists a series' meetings up to the end date, with its exceptions applied.
import time { Date }
import ./ical { Component, Problem }
import ./repeats
import ./rule { Rule }
import ./series { Cancellations, Edit, Original, Series, is_spared }
import ./slot { Slot }
import ./times { LocalTime, Wall, day_seconds }
import ./zones { Zones }

// `edit_index` says which edit the meeting has its details from. Without one, it has the pattern's.
pub data Occurrence { original: Original, slot: Slot, edit_index: Size? }

// An edit is stray if its series doesn't have the meeting that it replaces. One that's past the end
// of a rule was canceled when the rule was shortened, and is left out. Any other is kept.
pub data Stray { line: Int, is_kept: Bool }

// `is_cut_short` says that the series has a meeting after the end date.
pub data Expansion { occurrences: List<Occurrence>, is_cut_short: Bool, strays: List<Stray> }

pub fn expand(series: Series, until: Date, zones: Zones) -> Expansion {
  // Whatever the rules, the added dates and the edits say, no canceled meeting is listed.
  claim if succeeds {
    every occurrence in result.occurrences { is_spared(occurrence.original, series.canceled) }
  }

  originals = originals_of(series, until, zones)
  (candidates, strays) = apply_edits(series, originals)
  live = candidates.filter(occurrence => not series.canceled.covers(occurrence.original))
  occurrences =
    live.filter(occurrence => series.is_one_off() or not is_after(occurrence.slot, until))
  Expansion { is_cut_short: occurrences.size < live.size, occurrences, strays }
}

// Returns the event that has a meeting's details.
pub fn source(series: Series, edit_index: Size?) -> read Component {
  if edit_index is some(index) { return series.edits[index].event }
  some(pattern) = series.pattern else panic("only a pattern has meetings that aren't edited")
  pattern.event
}

fn is_after(slot: Slot, until: Date) -> Bool { times.day_of(slot.start.wall) > until.day_number() }

// Returns the pattern's meetings by their instants. It goes far enough to reach every edit, since
// one may move a meeting back from after the end date, and then to see if the series is cut short.
fn originals_of(series: Series, until: Date, zones: Zones) -> Map<Int, Slot> {
  var originals = Map<Int, Slot>()
  some(pattern) = series.pattern else return originals
  originals[zones.instant(pattern.first.start)] = pattern.first
  for added in pattern.added { originals[zones.instant(added.start)] = added }

  for repeat_rule in pattern.rules {
    repeats.each_after(repeat_rule, pattern.first.start.wall, wall => {
      start = LocalTime { wall, clock: pattern.first.start.clock }
      original = Original { start, instant: zones.instant(start) }
      if is_past_until(repeat_rule, original) { return false }
      slot = Slot { ..pattern.first, start }
      if not originals.has(original.instant) { originals[original.instant] = slot }
      needs_more(series, original, slot, until)
    })
  }

  originals
}

fn is_past_until(repeat_rule: Rule, original: Original) -> Bool {
  some(end) = repeat_rule.until else return false
  if end.clock is :utc { return original.instant > end.wall }
  original.start.wall > times.last_second(end).wall
}

// Whether a rule's meetings after this one could still change the result.
fn needs_more(series: Series, original: Original, slot: Slot, until: Date) -> Bool {
  if series.edits.last() is some(last) and original.instant <= last.original.instant { return true }
  if series.canceled.from is some(instant) and original.instant >= instant { return false }
  series.canceled.covers(original) or not is_after(place(series, original, slot).slot, until)
}

fn apply_edits(series: Series, originals: Map<Int, Slot>) -> (List<Occurrence>, List<Stray>) {
  var occurrences = List<Occurrence>(), strays = List<Stray>()
  last_instant = originals.keys().max()
  has_rule = series.pattern is some(pattern) and not pattern.rules.is_empty()
  for index, change in series.edits {
    original = change.original
    is_kept = not (has_rule and last_instant is some(last) and original.instant > last)
    if is_kept {
      occurrences.push(Occurrence { original, slot: change.slot, edit_index: index })
    }

    is_stray = series.pattern is not none and not originals.has(original.instant)
    if is_stray and not series.canceled.covers(original) {
      strays.push(Stray { line: change.event.line, is_kept })
    }
  }

  edited = Set.of(series.edits.map(change => change.original.instant))
  for instant, slot in originals {
    if edited.has(instant) { continue }
    occurrences.push(place(series, Original { start: slot.start, instant }, slot))
  }

  (occurrences, strays)
}

// Places a meeting that has no edit of its own, by the latest "this and future" edit before it.
fn place(series: Series, original: Original, slot: Slot) -> Occurrence {
  earlier =
    series.onward.partition_point(at => series.edits[at].original.instant < original.instant)
  if earlier == 0 { return Occurrence { original, slot, edit_index: none } }
  index = series.onward[earlier - 1]
  Occurrence { original, slot: shifted(series.edits[index], original), edit_index: index }
}

// Moves a meeting as far on the clock as the edit moved its own.
fn shifted(change: Edit, original: Original) -> Slot {
  clock = change.slot.start.clock
  from = change.original.start.wall
  later = if clock is :all_day {
    (times.day_of(original.start.wall) - times.day_of(from)) * day_seconds
  } else {
    original.start.wall - from
  }

  wall = Wall.of(change.slot.start.wall + later) else fail Problem {
    line: change.event.line,
    message: "this moves a meeting past the year 9999",
  }

  Slot { ..change.slot, start: LocalTime { wall, clock } }
}
