// Reads the events that share a UID as one series, with its rules and its exceptions.
part proofs/series

import time { DayNumber }
import ./cancellations {
  CanceledMeetings, Cancellation, Reach, is_listed_if_exdate, is_readable, is_reading_of,
  is_same_day, is_spared, is_within, skips,
}
import ./ical { Component, Property }
import ./patterns { Pattern, dates_of, has_no_exrule, refuse_exrule }
import ./series_clock { Original, needs_zone, original_of }
import ./slot { Slot }
import ./times { LocalTime }
import ./versions { is_among, is_as_new, is_canceled, says_canceled }
import ./zones { Zones }

// An event that replaces one meeting, or with `is_onward` those after it. So a "this and future"
// event gives one edit of each kind.
pub data Edit { event: Component, original: Original, slot: Slot, is_onward: Bool }

// An event that edits a canceled meeting. `day` is that of its new start, by its own clock.
pub data CanceledEdit { line: Int, day: DayNumber }

// There's no pattern if it was canceled, or if the calendar's owner was only asked to some of the
// meetings. `outdated` has the lines of events that have a later version. `cancellations` has those
// that count, if there's a pattern to check them against. The events still have the
// properties that `dropped` names, since one may cancel a meeting or say which version is newest.
pub type Series {
  pub readonly pattern: Pattern? = none,
  pub readonly edits: List<Edit> = [],
  pub readonly onward: List<Size> = [],
  pub readonly canceled: CanceledMeetings = CanceledMeetings {},
  pub readonly outdated: List<Int> = [],
  pub readonly cancellations: List<Cancellation> = [],
  pub readonly canceled_edits: List<CanceledEdit> = [],
  pub readonly dropped: Set<Text>,
}
  // The edits are in order, and no meeting has two of a kind.
  claim every j in 0..@edits.size {
    every i in 0..j { @edits[i].original.instant <= @edits[j].original.instant }
  }
  claim are_different_edits(@edits)
  // An EXRULE would be copied to the new calendar as if it were a detail.
  claim if @pattern is some(pattern) { has_no_exrule(pattern.event) }
  claim every change in @edits { has_no_exrule(change.event) }
  // `onward` has the indexes of the edits that go on, in order.
  claim every index in @onward { index < @edits.size and @edits[index].is_onward }
  claim every index, change in @edits {
    if change.is_onward { @onward.has(index) }
  }
  claim every j in 0..@onward.size {
    every i in 0..j { @onward[i] < @onward[j] }
  }

// Whether it's a single appointment, which never repeated.
pub fn Series.is_one_off(self) -> Bool {
  @pattern is some(pattern) and pattern.rules.size + pattern.added.size + @edits.size == 0
}

pub fn read(events: [Component], zones: Zones, dropped: Set<Text> = Set()) -> Series {
  claim if succeeds { identical(result.dropped, dropped) }

  // The pattern is a newest main event, and isn't canceled.
  claim if succeeds and result.pattern is some(pattern) {
    is_newest_main(pattern.event, events)
      and not says_canceled(pattern.event)
      and slot.read(pattern.event, zones) == pattern.first
  }

  // Without one, either there's no main event, or a newest one is canceled and nothing is left.
  claim if succeeds and result.pattern is none and has_main(events) {
    result.edits.is_empty()
      and any main in events { is_newest_main(main, events) and says_canceled(main) }
  }

  // Every EXDATE of the pattern could be read, and counts.
  claim if succeeds and result.pattern is some(pattern) {
    every property in pattern.event.properties { is_readable(property, pattern.first.start, zones) }
  }

  claim if succeeds and result.pattern is some(pattern) {
    every meeting: Original {
      if skips(pattern.event, pattern.first.start, meeting, zones) {
        not is_spared(meeting, result.canceled)
      }
    }
  }

  // So does every event that cancels or edits a meeting, or else a version that's at least as new.
  claim if succeeds and (result.pattern is not none or not has_main(events)) {
    first = start_of(result.pattern, events, zones)
    every event in events {
      every reach: Reach {
        counts(event, reach, events, first, result.edits, result.canceled, zones)
      }
    }
  }

  // A canceled meeting is held only if a newer version of the cancellation is about it too.
  claim if succeeds and (result.pattern is not none or not has_main(events)) {
    first = start_of(result.pattern, events, zones)
    every event in events {
      every meeting: Original {
        if cancels(event, first, meeting, zones) and is_spared(meeting, result.canceled) {
          any newer in events { restores(newer, event, first, meeting, zones) }
        }
      }
    }
  }

  // The later meetings lose a "this and future" edit only to another such event.
  claim if succeeds and (result.pattern is not none or not has_main(events)) {
    first = start_of(result.pattern, events, zones)
    every event in events {
      not says_onward(event) or any newer in events {
        replaces(newer, event, first, zones)
          and says_onward(newer)
          and (says_canceled(newer)
            or any change in result.edits { identical(change.event, newer) and change.is_onward })
      }
    }
  }

  // Every value of an EXDATE is listed, and so is every canceling event that isn't outdated.
  claim if succeeds and result.pattern is some(pattern) {
    lists_cancellations(result.cancellations, pattern, events, result.outdated, zones)
  }

  // Every edit of a canceled meeting is listed, unless it's outdated.
  claim if succeeds and (result.pattern is not none or not has_main(events)) {
    first = start_of(result.pattern, events, zones)
    lists_canceled_edits(
      result.canceled_edits, events, first, result.canceled, result.outdated, zones,
    )
  }

  // Nothing else is canceled or edited.
  claim if succeeds {
    first = start_of(result.pattern, events, zones)
    every meeting: Original {
      is_spared(meeting, result.canceled)
        or (result.pattern is some(pattern)
          and skips(pattern.event, pattern.first.start, meeting, zones))
        or is_canceled_by(events, first, meeting, zones)
    }
  }

  claim if succeeds {
    first = start_of(result.pattern, events, zones)
    every change in result.edits { is_edit_by(events, first, change, zones) }
  }

  var pattern: Pattern? = none, exdates = List<Cancellation>(), outdated = List<Int>()
  if latest_main(events, dropped, edit outdated) is some(main) {
    // This names the event that the second claim asks for.
    prove any event in events { identical(event, main) and is_newest_main(event, events) }
    if is_canceled(main) { return Series { outdated, dropped } }
    given = patterns.read(main, zones)
    exdates = cancellations.read_exdates(main, given.first.start, zones)
    pattern = given
  }

  first = start_of(pattern, events, zones)
  var canceled = CanceledMeetings.named_by(exdates)
  edits = read_exceptions(events, first, dropped, edit canceled, edit outdated, zones)
  var onward = List<Size>()
  for index, change in edits {
    if change.is_onward { onward.push(index) }
  }

  listed = exdates + read_cancellations(pattern, events, outdated, zones)
  canceled_edits = read_canceled_edits(events, first, canceled, outdated, zones)
  Series {
    pattern,
    edits,
    onward,
    canceled,
    outdated,
    cancellations: listed,
    canceled_edits,
    dropped,
  }
}

// It goes by the events, since the edits leave out copies, and the own meeting of a "this and
// future" event if that has a newer version.
fn read_canceled_edits(
  events: [Component],
  first: LocalTime?,
  canceled: CanceledMeetings,
  outdated: [Int],
  zones: Zones,
) -> List<CanceledEdit> {
  claim if succeeds {
    lists_canceled_edits(result, events, first, canceled, outdated, zones)
  }

  replaced = Set.of(outdated)
  var found = List<CanceledEdit>()
  for at, event in events {
    invariant every done in events[..at] {
      outdated.has(done.line) or is_listed_if_canceled(done, found, first, canceled, zones)
    }

    id = event.optional("RECURRENCE-ID") else continue
    if is_canceled(event) or replaced.has(event.line) { continue }
    if canceled.covers(original_of(id, first, zones)) {
      start = read_edit(event, false, first, zones).slot.start
      found.push(CanceledEdit { line: event.line, day: times.day_of(start.wall) })
    }
  }

  found
}

fn read_cancellations(
  pattern: Pattern?,
  events: [Component],
  outdated: [Int],
  zones: Zones,
) -> List<Cancellation> {
  claim if succeeds and pattern is some(main) {
    every event in events {
      outdated.has(event.line) or is_listed_if_cancellation(event, result, main.first.start, zones)
    }
  }

  var listed = List<Cancellation>()
  some(main) = pattern else return listed
  first = main.first.start
  replaced = Set.of(outdated)
  for at, event in events {
    invariant every done in events[..at] {
      outdated.has(done.line) or is_listed_if_cancellation(done, listed, first, zones)
    }

    id = event.optional("RECURRENCE-ID") else continue
    if is_canceled(event) and not replaced.has(event.line) {
      listed.push(cancellations.read(event.line, id, id.value, first, zones))
    }
  }

  listed
}

// Returns the newest of the events that aren't exceptions.
fn latest_main(events: [Component], dropped: Set<Text>, edit outdated: List<Int>) -> Component? {
  claim if succeeds {
    if result is some(main) { is_newest_main(main, events) } else { not has_main(events) }
  }

  mains = events.filter(event => event.all("RECURRENCE-ID").is_empty())
  if mains.is_empty() { return none }
  main = versions.newest(mains, dropped)
  outdated.append(versions.outranked_lines(mains))
  main
}

// Returns when the series starts, which gives it its clock.
fn start_of(pattern: Pattern?, events: [Component], zones: Zones) -> LocalTime? {
  claim if pattern is some(given) { result == given.first.start }

  if pattern is some(given) {
    given.first.start
  } else {
    series_clock.stand_in_start(events, zones)
  }
}

// Returns the edits in order, and adds the canceled events to `canceled`. `first` is the series'
// start.
fn read_exceptions(
  events: [Component],
  first: LocalTime?,
  dropped: Set<Text>,
  edit canceled: CanceledMeetings,
  edit outdated: List<Int>,
  zones: Zones,
) -> List<Edit> {
  claim if succeeds {
    every event in events {
      every reach: Reach { counts(event, reach, events, first, result, canceled, zones) }
    }
  }

  claim if succeeds {
    every meeting: Original {
      if is_spared(meeting, canceled) {
        is_spared(meeting, old canceled)
      } else {
        not is_spared(meeting, old canceled) or is_canceled_by(events, first, meeting, zones)
      }
    }
  }

  claim if succeeds {
    every change in result { is_edit_by(events, first, change, zones) }
  }

  claim if succeeds { are_different_edits(result) }
  claim if succeeds {
    every j in 0..result.size {
      every i in 0..j { result[i].original.instant <= result[j].original.instant }
    }
  }

  var older = List<Int>()
  named = latest_exceptions(events, :named, first, dropped, edit older, zones)
  later = latest_exceptions(events, :later, first, dropped, edit older, zones)
  days = latest_exceptions(events, :rest_of_day, first, dropped, edit older, zones)
  add_canceled(edit canceled, named, :named, first, zones)
  add_canceled(edit canceled, later, :later, first, zones)
  add_canceled(edit canceled, days, :rest_of_day, first, zones)

  // An edit by a bare date replaces its day's cancellation, but it only edits one meeting.
  still_count = (later + days.filter(event => is_canceled(event))).map(event => event.line)
  outdated.append(Set.of(older).difference(Set.of(still_count)).keys())

  single = read_edits(named, false, first, zones)
  onward = read_edits(later, true, first, zones)
  prove every change in single { is_edit_by(events, first, change, zones) }
  prove every change in onward { is_edit_by(events, first, change, zones) }
  edits = (single + onward).sorted_by(change => change.original.instant)
  prove every event in named { is_applied(event, :named, first, edits, canceled, zones) }
  prove every event in later { is_applied(event, :later, first, edits, canceled, zones) }
  prove every event in days {
    is_applied(event, :rest_of_day, first, edits, canceled, zones)
  }

  edits
}

// Of the events that have this reach, returns the newest for each meeting that they name.
fn latest_exceptions(
  events: [Component],
  reach: Reach,
  first: LocalTime?,
  dropped: Set<Text>,
  edit outdated: List<Int>,
  zones: Zones,
) -> List<Component> {
  claim if succeeds {
    every newest in result { is_newest_exception(newest, reach, events, first, zones) }
  }

  claim if succeeds { are_of_different_meetings(result, first, zones) }
  claim if succeeds {
    every event in events {
      not has_reach(event, reach, zones)
        or any newest in result { replaces(newest, event, first, zones) }
    }
  }

  var by_instant = Map<Int, List<Component>>()
  for at, event in events {
    invariant every instant, of_one in by_instant {
      every version in of_one {
        is_among(version, events)
          and has_reach(version, reach, zones)
          and instant_of(version, first, zones) == instant
      }
    }

    invariant every done in events[..at] {
      not has_reach(done, reach, zones)
        or (instant_of(done, first, zones) is some(instant)
          and by_instant.get(instant) is some(of_one)
          and is_among(done, of_one))
    }

    id = event.optional("RECURRENCE-ID") else continue
    if not reaches(id, reach, zones) { continue }
    by_instant.get_or_insert(original_of(id, first, zones).instant, []).push(event)
  }

  var exceptions = List<Component>()
  for _, of_one in by_instant {
    exceptions.push(versions.newest(of_one, dropped))
    outdated.append(versions.outranked_lines(of_one))
  }

  exceptions
}

// Reads the events that aren't canceled.
fn read_edits(
  exceptions: [Component],
  is_onward: Bool,
  first: LocalTime?,
  zones: Zones,
) -> List<Edit> {
  proved require are_of_different_meetings(exceptions, first, zones)
  claim if succeeds { are_different_edits(result) }
  claim if succeeds {
    every change in result {
      is_among(change.event, exceptions)
        and change.is_onward == is_onward
        and is_edit_of(change, first, zones)
    }
  }

  claim if succeeds {
    every event in exceptions {
      says_canceled(event) or any change in result { identical(change.event, event) }
    }
  }

  var edits = List<Edit>()
  for at, event in exceptions {
    invariant every change in edits {
      any done in exceptions[..at] { instant_of(done, first, zones) == change.original.instant }
    }

    if not is_canceled(event) { edits.push(read_edit(event, is_onward, first, zones)) }
  }

  edits
}

fn reaches(id: Property, reach: Reach, zones: Zones) -> Bool {
  match reach {
    :named => true
    :rest_of_day => zones.read(id, id.value).clock is :all_day
    :later => goes_onward(id)
  }
}

fn goes_onward(id: Property) -> Bool {
  claim if succeeds { result == has_range(id) }

  word = id.parameter("RANGE") else return false
  if not word.equals_no_case_ascii("THISANDFUTURE") {
    fail id.problem("has a RANGE that isn't supported")
  }

  true
}

fn read_edit(event: Component, is_onward: Bool, first: LocalTime?, zones: Zones) -> Edit {
  proved require not says_canceled(event)
  claim if succeeds {
    identical(result.event, event)
      and result.is_onward == is_onward
      and is_edit_of(result, first, zones)
  }

  id = event.required("RECURRENCE-ID")
  original = original_of(id, first, zones)
  refuse_exrule(event)
  if is_onward and not dates_of(event).is_empty() {
    fail id.problem("with a RANGE and dates of its own isn't supported")
  }

  written = slot.read(event, zones)

  // The later meetings of a floating series keep their local time when the clocks change.
  clock = original.start.clock
  moved = if is_onward and clock is :floating and needs_zone(clock, zones.read(id, id.value)) {
    written.in_company(zones)
  } else {
    written.localized(clock, is_onward, zones)
  }

  Edit { event, original, slot: moved, is_onward }
}

// Adds the meetings that the events cancel within this reach.
fn add_canceled(
  edit canceled: CanceledMeetings,
  events: [Component],
  reach: Reach,
  first: LocalTime?,
  zones: Zones,
) {
  claim if succeeds {
    every meeting: Original {
      is_spared(meeting, canceled)
        == (is_spared(meeting, old canceled)
          and not any event in events { cancels_within(event, reach, first, meeting, zones) })
    }
  }

  for at, event in events {
    invariant every meeting: Original {
      is_spared(meeting, canceled)
        == (is_spared(meeting, old canceled)
          and not any done in events[..at] { cancels_within(done, reach, first, meeting, zones) })
    }

    if is_canceled(event) {
      canceled.add(original_of(event.required("RECURRENCE-ID"), first, zones), reach)
    }
  }
}
