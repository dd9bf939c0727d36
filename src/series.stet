// Reads the events that share a UID as one series, with its rules and its exceptions.
part proofs/series

import time { DayNumber }
import ./ical { Component, Property }
import ./patterns { Pattern, dates_of, has_no_exrule, refuse_exrule }
import ./series_clock { Original, needs_zone, on_clock_of, original_at, original_of }
import ./slot { Slot }
import ./times { LocalTime }
import ./versions { is_among, is_as_new, is_canceled, says_canceled }
import ./zones { Zones }

// `rest_of_days` has days that are canceled, each time apart from the meeting at one instant.
pub data Cancellations {
  instants: Set<Int> = Set(),
  days: Set<Int> = Set(),
  rest_of_days: Map<Int, List<Int>> = Map(),
  after: Int? = none,
}

// It's kept apart from `Cancellations.covers`, so that a slip there can't change the claims too.
pub spec fn is_spared(original: Original, canceled: Cancellations) -> Bool {
  day = original.start.wall.floor_div(86_400)
  not canceled.instants.has(original.instant)
    and not canceled.days.has(day)
    and not (canceled.rest_of_days.get(day) is some(apart_from)
      and any instant in apart_from { instant != original.instant })
    and if canceled.after is some(instant) { original.instant <= instant } else { true }
}

pub fn Cancellations.covers(self, original: Original) -> Bool {
  day = times.day_of(original.start.wall)
  @instants.has(original.instant)
    or @days.has(day)
    or (@rest_of_days.get(day) is some(apart_from)
      and apart_from.any(instant => instant != original.instant))
    or (@after is some(instant) and original.instant > instant)
}

// What a cancellation names: the meeting at an instant, or with a bare date any on that day.
pub type Target = instant(Int) | day(Int)

// One value of an EXDATE, or one canceling event. `day` is by the series' clock.
pub data Notice { line: Int, day: DayNumber, target: Target }

pub spec fn is_named(meeting: Original, target: Target) -> Bool {
  match target {
    :instant(instant) => meeting.instant == instant
    :day(day) => meeting.start.wall.floor_div(86_400) == day
  }
}

// An event that replaces one meeting, or with `is_onward` those after it. So a "this and future"
// event gives one edit of each kind.
pub data Edit { event: Component, original: Original, slot: Slot, is_onward: Bool }

// An event that edits a canceled meeting. `day` is that of its new start, by its own clock.
pub data CanceledEdit { line: Int, day: DayNumber }

// The meetings that an event cancels or edits: the one that it names, and perhaps the rest of that
// day, or the later ones. A newer version takes over only the reaches that it has too.
type Reach = named | rest_of_day | later

// There's no pattern if it was canceled, or if the calendar's owner was only asked to some of the
// meetings. `outdated` has the lines of events that have a later version. `notices` has the
// cancellations that count, if there's a pattern to check them against. The events still have the
// properties that `dropped` names, since one may cancel a meeting or say which version is newest.
pub type Series {
  pub readonly pattern: Pattern? = none,
  pub readonly edits: List<Edit> = [],
  pub readonly onward: List<Size> = [],
  pub readonly canceled: Cancellations = Cancellations {},
  pub readonly outdated: List<Int> = [],
  pub readonly notices: List<Notice> = [],
  pub readonly canceled_edits: List<CanceledEdit> = [],
  pub readonly dropped: Set<Text>,
}
  // The edits are in order, and no meeting has two of a kind.
  claim every j in 0..@edits.size {
    every i in 0..j { @edits[i].original.instant <= @edits[j].original.instant }
  }
  claim are_different_edits(@edits)
  // An EXRULE would be copied to the new calendar as if it were a detail.
  claim if @pattern is some(pattern) { has_no_exrule(pattern.event) }
  claim every change in @edits { has_no_exrule(change.event) }
  // `onward` has the indexes of the edits that go on, in order.
  claim every index in @onward { index < @edits.size and @edits[index].is_onward }
  claim every index, change in @edits {
    if change.is_onward { @onward.has(index) }
  }
  claim every j in 0..@onward.size {
    every i in 0..j { @onward[i] < @onward[j] }
  }

// Whether it's a single appointment, which never repeated.
pub fn Series.is_one_off(self) -> Bool {
  @pattern is some(pattern) and pattern.rules.size + pattern.added.size + @edits.size == 0
}

pub fn read(events: [Component], zones: Zones, dropped: Set<Text> = Set()) -> Series {
  claim if succeeds { identical(result.dropped, dropped) }

  // The pattern is a newest main event, and isn't canceled.
  claim if succeeds and result.pattern is some(pattern) {
    is_newest_main(pattern.event, events)
      and not says_canceled(pattern.event)
      and slot.read(pattern.event, zones) == pattern.first
  }

  // Without one, either there's no main event, or a newest one is canceled and nothing is left.
  claim if succeeds and result.pattern is none and has_main(events) {
    result.edits.is_empty()
      and any main in events { is_newest_main(main, events) and says_canceled(main) }
  }

  // Every EXDATE of the pattern could be read, and counts.
  claim if succeeds and result.pattern is some(pattern) {
    every property in pattern.event.properties { is_readable(property, pattern.first.start, zones) }
  }

  claim if succeeds and result.pattern is some(pattern) {
    every meeting: Original {
      if skips(pattern.event, pattern.first.start, meeting, zones) {
        not is_spared(meeting, result.canceled)
      }
    }
  }

  // So does every event that cancels or edits a meeting, or else a version that's at least as new.
  claim if succeeds and (result.pattern is not none or not has_main(events)) {
    first = start_of(result.pattern, events, zones)
    every event in events {
      every reach: Reach {
        counts(event, reach, events, first, result.edits, result.canceled, zones)
      }
    }
  }

  // A canceled meeting is held only if a newer version of the cancellation is about it too.
  claim if succeeds and (result.pattern is not none or not has_main(events)) {
    first = start_of(result.pattern, events, zones)
    every event in events {
      every meeting: Original {
        if cancels(event, first, meeting, zones) and is_spared(meeting, result.canceled) {
          any newer in events { restores(newer, event, first, meeting, zones) }
        }
      }
    }
  }

  // The later meetings lose a "this and future" edit only to another such event.
  claim if succeeds and (result.pattern is not none or not has_main(events)) {
    first = start_of(result.pattern, events, zones)
    every event in events {
      not says_onward(event) or any newer in events {
        replaces(newer, event, first, zones)
          and says_onward(newer)
          and (says_canceled(newer)
            or any change in result.edits { identical(change.event, newer) and change.is_onward })
      }
    }
  }

  // Every value of an EXDATE has a notice, and so does every canceling event that isn't outdated.
  claim if succeeds and result.pattern is some(pattern) {
    has_notices(result.notices, pattern, events, result.outdated, zones)
  }

  // Every edit of a canceled meeting is listed, unless it's outdated.
  claim if succeeds and (result.pattern is not none or not has_main(events)) {
    first = start_of(result.pattern, events, zones)
    lists_canceled_edits(
      result.canceled_edits, events, first, result.canceled, result.outdated, zones,
    )
  }

  // Nothing else is canceled or edited.
  claim if succeeds {
    first = start_of(result.pattern, events, zones)
    every meeting: Original {
      is_spared(meeting, result.canceled)
        or (result.pattern is some(pattern)
          and skips(pattern.event, pattern.first.start, meeting, zones))
        or is_canceled_by(events, first, meeting, zones)
    }
  }

  claim if succeeds {
    first = start_of(result.pattern, events, zones)
    every change in result.edits { is_edit_by(events, first, change, zones) }
  }

  var pattern: Pattern? = none, canceled = Cancellations {}, outdated = List<Int>()
  if latest_main(events, dropped, edit outdated) is some(main) {
    // This names the event that the second claim asks for.
    prove any event in events { identical(event, main) and is_newest_main(event, events) }
    if is_canceled(main) { return Series { outdated, dropped } }
    given = patterns.read(main, zones)
    canceled = read_exdates(main, given.first.start, zones)
    pattern = given
  }

  first = start_of(pattern, events, zones)
  edits = read_exceptions(events, first, dropped, edit canceled, edit outdated, zones)
  var onward = List<Size>()
  for index, change in edits {
    if change.is_onward { onward.push(index) }
  }

  notices = read_notices(pattern, events, outdated, zones)
  canceled_edits = read_canceled_edits(events, first, canceled, outdated, zones)
  Series { pattern, edits, onward, canceled, outdated, notices, canceled_edits, dropped }
}

// It goes by the events, since the edits leave out copies, and the own meeting of a "this and
// future" event if that has a newer version.
fn read_canceled_edits(
  events: [Component],
  first: LocalTime?,
  canceled: Cancellations,
  outdated: [Int],
  zones: Zones,
) -> List<CanceledEdit> {
  claim if succeeds {
    lists_canceled_edits(result, events, first, canceled, outdated, zones)
  }

  replaced = Set.of(outdated)
  var found = List<CanceledEdit>()
  for at, event in events {
    invariant every done in events[..at] {
      outdated.has(done.line) or is_listed_if_canceled(done, found, first, canceled, zones)
    }

    id = event.optional("RECURRENCE-ID") else continue
    if is_canceled(event) or replaced.has(event.line) { continue }
    if canceled.covers(original_of(id, first, zones)) {
      start = read_edit(event, false, first, zones).slot.start
      found.push(CanceledEdit { line: event.line, day: times.day_of(start.wall) })
    }
  }

  found
}

fn read_notices(
  pattern: Pattern?,
  events: [Component],
  outdated: [Int],
  zones: Zones,
) -> List<Notice> {
  claim if succeeds and pattern is some(main) { has_notices(result, main, events, outdated, zones) }

  var notices = List<Notice>()
  some(main) = pattern else return notices
  first = main.first.start
  for at, property in main.event.properties {
    invariant every done in main.event.properties[..at] { is_noticed(done, notices, first, zones) }

    if property.name == "EXDATE" { notices.append(read_exdate_notices(property, first, zones)) }
  }

  replaced = Set.of(outdated)
  for at, event in events {
    invariant every done in main.event.properties { is_noticed(done, notices, first, zones) }
    invariant every done in events[..at] {
      outdated.has(done.line) or is_event_noticed(done, notices, first, zones)
    }

    id = event.optional("RECURRENCE-ID") else continue
    if is_canceled(event) and not replaced.has(event.line) {
      notices.push(read_notice(event.line, id, id.value, first, zones))
    }
  }

  notices
}

fn read_exdate_notices(property: Property, first: LocalTime, zones: Zones) -> List<Notice> {
  claim if succeeds { is_noticed(property, result, first, zones) }

  property.items().map(item => read_notice(property.line, property, item, first, zones))
}

fn read_notice(line: Int, property: Property, text: Str, first: LocalTime, zones: Zones) -> Notice {
  claim if succeeds { is_notice_of(result, line, property, text, first, zones) }

  written = zones.read(property, text)
  if written.clock is :all_day {
    day = times.day_of(written.wall)
    return Notice { line, day, target: :day(day) }
  }

  start = on_clock_of(first, written, property, zones)
  named = original_at(start, zones.instant(start), first.clock, zones)
  Notice { line, day: times.day_of(named.start.wall), target: :instant(named.instant) }
}

// Returns the newest of the events that aren't exceptions.
fn latest_main(events: [Component], dropped: Set<Text>, edit outdated: List<Int>) -> Component? {
  claim if succeeds {
    if result is some(main) { is_newest_main(main, events) } else { not has_main(events) }
  }

  mains = events.filter(event => event.all("RECURRENCE-ID").is_empty())
  if mains.is_empty() { return none }
  main = versions.newest(mains, dropped)
  outdated.append(versions.outranked_lines(mains))
  main
}

// Returns when the series starts, which gives it its clock.
fn start_of(pattern: Pattern?, events: [Component], zones: Zones) -> LocalTime? {
  claim if pattern is some(given) { result == given.first.start }

  if pattern is some(given) {
    given.first.start
  } else {
    series_clock.stand_in_start(events, zones)
  }
}

// Returns the edits in order, and adds the canceled events to `canceled`. `first` is the series'
// start.
fn read_exceptions(
  events: [Component],
  first: LocalTime?,
  dropped: Set<Text>,
  edit canceled: Cancellations,
  edit outdated: List<Int>,
  zones: Zones,
) -> List<Edit> {
  claim if succeeds {
    every event in events {
      every reach: Reach { counts(event, reach, events, first, result, canceled, zones) }
    }
  }

  claim if succeeds {
    every meeting: Original {
      if is_spared(meeting, canceled) {
        is_spared(meeting, old canceled)
      } else {
        not is_spared(meeting, old canceled) or is_canceled_by(events, first, meeting, zones)
      }
    }
  }

  claim if succeeds {
    every change in result { is_edit_by(events, first, change, zones) }
  }

  claim if succeeds { are_different_edits(result) }
  claim if succeeds {
    every j in 0..result.size {
      every i in 0..j { result[i].original.instant <= result[j].original.instant }
    }
  }

  var older = List<Int>()
  named = latest_exceptions(events, :named, first, dropped, edit older, zones)
  later = latest_exceptions(events, :later, first, dropped, edit older, zones)
  days = latest_exceptions(events, :rest_of_day, first, dropped, edit older, zones)
  canceled.add_events(named, :named, first, zones)
  canceled.add_events(later, :later, first, zones)
  canceled.add_events(days, :rest_of_day, first, zones)

  // An edit by a bare date replaces its day's cancellation, but it only edits one meeting.
  still_count = (later + days.filter(event => is_canceled(event))).map(event => event.line)
  outdated.append(Set.of(older).difference(Set.of(still_count)).keys())

  single = read_edits(named, false, first, zones)
  onward = read_edits(later, true, first, zones)
  prove every change in single { is_edit_by(events, first, change, zones) }
  prove every change in onward { is_edit_by(events, first, change, zones) }
  edits = (single + onward).sorted_by(change => change.original.instant)
  prove every event in named { is_applied(event, :named, first, edits, canceled, zones) }
  prove every event in later { is_applied(event, :later, first, edits, canceled, zones) }
  prove every event in days {
    is_applied(event, :rest_of_day, first, edits, canceled, zones)
  }

  edits
}

// Of the events that have this reach, returns the newest for each meeting that they name.
fn latest_exceptions(
  events: [Component],
  reach: Reach,
  first: LocalTime?,
  dropped: Set<Text>,
  edit outdated: List<Int>,
  zones: Zones,
) -> List<Component> {
  claim if succeeds {
    every newest in result { is_newest_exception(newest, reach, events, first, zones) }
  }

  claim if succeeds { are_of_different_meetings(result, first, zones) }
  claim if succeeds {
    every event in events {
      not has_reach(event, reach, zones)
        or any newest in result { replaces(newest, event, first, zones) }
    }
  }

  var by_instant = Map<Int, List<Component>>()
  for at, event in events {
    invariant every instant, of_one in by_instant {
      every version in of_one {
        is_among(version, events)
          and has_reach(version, reach, zones)
          and instant_of(version, first, zones) == instant
      }
    }

    invariant every done in events[..at] {
      not has_reach(done, reach, zones)
        or (instant_of(done, first, zones) is some(instant)
          and by_instant.get(instant) is some(of_one)
          and is_among(done, of_one))
    }

    id = event.optional("RECURRENCE-ID") else continue
    if not reaches(id, reach, zones) { continue }
    by_instant.get_or_insert(original_of(id, first, zones).instant, []).push(event)
  }

  var exceptions = List<Component>()
  for _, of_one in by_instant {
    exceptions.push(versions.newest(of_one, dropped))
    outdated.append(versions.outranked_lines(of_one))
  }

  exceptions
}

// Reads the events that aren't canceled.
fn read_edits(
  exceptions: [Component],
  is_onward: Bool,
  first: LocalTime?,
  zones: Zones,
) -> List<Edit> {
  proved require are_of_different_meetings(exceptions, first, zones)
  claim if succeeds { are_different_edits(result) }
  claim if succeeds {
    every change in result {
      is_among(change.event, exceptions)
        and change.is_onward == is_onward
        and is_edit_of(change, first, zones)
    }
  }

  claim if succeeds {
    every event in exceptions {
      says_canceled(event) or any change in result { identical(change.event, event) }
    }
  }

  var edits = List<Edit>()
  for at, event in exceptions {
    invariant every change in edits {
      any done in exceptions[..at] { instant_of(done, first, zones) == change.original.instant }
    }

    if not is_canceled(event) { edits.push(read_edit(event, is_onward, first, zones)) }
  }

  edits
}

fn read_exdates(event: Component, first: LocalTime, zones: Zones) -> Cancellations {
  claim if succeeds {
    every property in event.properties { is_readable(property, first, zones) }
  }

  claim if succeeds {
    every meeting: Original {
      is_spared(meeting, result) == not skips(event, first, meeting, zones)
    }
  }

  var canceled = Cancellations {}
  for at, property in event.properties {
    invariant every meeting: Original {
      is_spared(meeting, canceled)
        == not any done in event.properties[..at] { is_exdate_of(done, first, meeting, zones) }
    }

    if property.name == "EXDATE" { canceled.add_exdate(property, first, zones) }
  }

  canceled
}

fn Cancellations.add_exdate(edit self, property: Property, first: LocalTime, zones: Zones) {
  proved require property.name == "EXDATE"
  claim if succeeds { is_readable(property, first, zones) }
  claim if succeeds {
    every meeting: Original {
      is_spared(meeting, self)
        == (is_spared(meeting, old self) and not is_exdate_of(property, first, meeting, zones))
    }
  }

  listed = property.items()
  for at, item in listed {
    invariant every done in listed[..at] { can_read(property, done, first, zones) }
    invariant every meeting: Original {
      is_spared(meeting, self)
        == (is_spared(meeting, old self)
          and not any done in listed[..at] { names(property, done, first, meeting, zones) })
    }

    skipped = zones.read(property, item)
    if skipped.clock is :all_day {
      @days.add(times.day_of(skipped.wall))
    } else {
      @instants.add(zones.instant(on_clock_of(first, skipped, property, zones)))
    }
  }
}

fn reaches(id: Property, reach: Reach, zones: Zones) -> Bool {
  match reach {
    :named => true
    :rest_of_day => zones.read(id, id.value).clock is :all_day
    :later => goes_onward(id)
  }
}

fn goes_onward(id: Property) -> Bool {
  claim if succeeds { result == has_range(id) }

  word = id.parameter("RANGE") else return false
  if not word.equals_no_case_ascii("THISANDFUTURE") {
    fail id.problem("has a RANGE that isn't supported")
  }

  true
}

fn read_edit(event: Component, is_onward: Bool, first: LocalTime?, zones: Zones) -> Edit {
  proved require not says_canceled(event)
  claim if succeeds {
    identical(result.event, event)
      and result.is_onward == is_onward
      and is_edit_of(result, first, zones)
  }

  id = event.required("RECURRENCE-ID")
  original = original_of(id, first, zones)
  refuse_exrule(event)
  if is_onward and not dates_of(event).is_empty() {
    fail id.problem("with a RANGE and dates of its own isn't supported")
  }

  written = slot.read(event, zones)

  // The later meetings of a floating series keep their local time when the clocks change.
  clock = original.start.clock
  moved = if is_onward and clock is :floating and needs_zone(clock, zones.read(id, id.value)) {
    written.in_company(zones)
  } else {
    written.localized(clock, is_onward, zones)
  }

  Edit { event, original, slot: moved, is_onward }
}

// Adds the events that are canceled.
fn Cancellations.add_events(
  edit self,
  events: [Component],
  reach: Reach,
  first: LocalTime?,
  zones: Zones,
) {
  claim if succeeds {
    every meeting: Original {
      is_spared(meeting, self)
        == (is_spared(meeting, old self)
          and not any event in events { cancels_within(event, reach, first, meeting, zones) })
    }
  }

  for at, event in events {
    invariant every meeting: Original {
      is_spared(meeting, self)
        == (is_spared(meeting, old self)
          and not any done in events[..at] { cancels_within(done, reach, first, meeting, zones) })
    }

    if is_canceled(event) {
      @add(original_of(event.required("RECURRENCE-ID"), first, zones), reach)
    }
  }
}

fn Cancellations.add(edit self, named: Original, reach: Reach) {
  claim every meeting: Original {
    is_spared(meeting, self)
      == (is_spared(meeting, old self) and not is_within(meeting, reach, named))
  }

  match reach {
    :named => _ = @instants.add(named.instant)
    :rest_of_day =>
      @rest_of_days.get_or_insert(times.day_of(named.start.wall), []).push(named.instant)
    :later => @after = min(named.instant, @after else named.instant)
  }
}
