// What the old and the new calendar show, for the claims in rewrite.stet.
part of rewrite

spec fn is_ordinary(property: Property) -> Bool {
  value = property.value.trim().upper_ascii()
  (property.name != "METHOD" or value is "PUBLISH" | "REQUEST")
    and (property.name != "CALSCALE" or value == "GREGORIAN")
}

// A meeting as its guests see it.
spec data Seen { details: DetailsKey?, start: Int, clock: Clock, length: Length, end_clock: Clock }

spec fn seen(old_series: Series, edit_index: Size?, slot: Slot, start: Int) -> Seen {
  Seen {
    details: details_of(old_series, edit_index),
    start,
    clock: slot.start.clock,
    length: slot.length,
    end_clock: slot.end_clock,
  }
}

spec fn seen_in(entry: Entry, old_series: Series) -> [Seen] {
  range_list(0, entry.count).map(n => {
    seen(
      old_series,
      entry.edit_index,
      entry.first,
      entry.first.start.wall + n * entry.interval * 604_800,
    )
  })
}

// The entries show each meeting exactly once, with its own time and details, and nothing else.
spec fn are_same_meetings(entries: [Entry], occurrences: [Occurrence], old_series: Series) -> Bool {
  is_permutation(
    entries.flat_map(entry => seen_in(entry, old_series)),
    occurrences.map(one => seen(old_series, one.edit_index, one.slot, one.slot.start.wall)),
  )
}

// There are just as many entries and single events as in the best cover.
spec fn are_fewest(
  entries: [Entry],
  occurrences: [Occurrence],
  old_series: Series,
  max_interval: Int,
) -> Bool {
  best = runs.cover(sort_into_kinds(old_series, occurrences).0, max_interval)
  entries.size == best.size
    and entries.count(entry => entry.count == 1) == best.count(run => run.count == 1)
}

// The entries have just the meetings that the events' series has, and each one's text is its event.
spec fn is_outcome_of(
  outcome: Outcome,
  uid: Str,
  events: [Component],
  settings: Settings,
  zones: Zones,
) -> Bool {
  opaque
  outcome.uid == uid
    and series.read(events, zones, settings.dropped) returns old_series
    and identical(old_series.dropped, settings.dropped)
    and expansion.expand(old_series, settings.stage, zones) returns expanded
    and outcome.earlier_count == expanded.earlier.size
    and outcome.next_day == expanded.next_day
    and outcome.notes == expanded.notes
    and are_same_meetings(outcome.entries, expanded.occurrences, old_series)
    and are_fewest(outcome.entries, expanded.occurrences, old_series, settings.max_interval)
    and every entry in outcome.entries {
      entry.count >= 1
        and 1 <= entry.interval <= settings.max_interval
        and is_written(entry, old_series, zones)
    }
}

// The event was made before the entry had its text.
spec fn is_written(entry: Entry, old_series: Series, zones: Zones) -> Bool {
  Entry { ..entry, text: proof_only([]) }.event(old_series, zones) returns event
    and entry.text == event.text().bytes
}

spec fn text_of(outcomes: [Outcome]) -> [u8] {
  outcomes.flat_map(outcome => outcome.entries.flat_map(entry => entry.text))
}

spec fn have_different_uids(outcomes: [Outcome]) -> Bool {
  every a, outcome in outcomes {
    every b, other in outcomes {
      every i, entry in outcome.entries {
        every j, other_entry in other.entries {
          entry.uid != other_entry.uid or (a == b and i == j)
        }
      }
    }
  }
}

// The event became one entry, and has no meeting outside the stage.
spec fn is_whole(outcome: Outcome) -> Bool {
  outcome.entries.size == 1 and outcome.earlier_count == 0 and outcome.next_day is none
}

spec fn keeps_uid(outcome: Outcome, settings: Settings) -> Bool {
  settings.stage.from is none or is_whole(outcome)
}

// The first entry has `uid` if that's kept, and each other has one of its own that wasn't taken.
spec fn take_uids(
  entries: [Entry],
  uid: Str,
  is_kept: Bool,
  taken: Set<Text>,
  now_taken: Set<Text>,
) -> Bool {
  every other in taken { now_taken.has(other) } and every j, entry in entries {
    now_taken.has(entry.uid)
      and if j == 0 and is_kept { entry.uid == uid } else { not taken.has(entry.uid) }
      and every i in 0..j { entries[i].uid != entry.uid }
  }
}

proof fn uids_stay_different(
  outcomes: [Outcome],
  next: Outcome,
  is_kept: Bool,
  taken: Set<Text>,
  now_taken: Set<Text>,
) {
  require have_different_uids(outcomes),
    take_uids(next.entries, next.uid, is_kept, taken, now_taken)
  require every outcome in outcomes {
    every entry in outcome.entries { taken.has(entry.uid) and entry.uid != next.uid }
  }

  claim have_different_uids(outcomes + [next])
}

spec fn are_as_planned(entries: [Entry], planned: [Entry]) -> Bool {
  every i, entry in entries {
    planned.get(i) is some(plan)
      and entry.first == plan.first
      and entry.interval == plan.interval
      and entry.count == plan.count
      and entry.edit_index == plan.edit_index
  }
}

proof fn writing_keeps_meetings(entries: [Entry], planned: [Entry], old_series: Series) {
  require entries.size == planned.size, are_as_planned(entries, planned)
  claim entries.flat_map(entry => seen_in(entry, old_series))
    == planned.flat_map(entry => seen_in(entry, old_series))
  claim entries.count(entry => entry.count == 1) == planned.count(entry => entry.count == 1)
  decreases entries.size

  if entries.size > 0 {
    writing_keeps_meetings(entries[..entries.size - 1], planned[..entries.size - 1], old_series)
  }
}

spec fn old_event(old_series: Series, edit_index: Size?) -> Component? {
  if edit_index is some(index) { return (try old_series.edits.get(index)).event }
  (try old_series.pattern).event
}

spec fn is_rule_of(property: Property, entry: Entry) -> Bool {
  property.name == "RRULE"
    and property.parameters.size == 0
    and if entry.interval == 1 {
      property.value == "FREQ=WEEKLY;COUNT={entry.count}"
    } else {
      property.value == "FREQ=WEEKLY;INTERVAL={entry.interval};COUNT={entry.count}"
    }
}

spec fn is_known(edit_index: Size?, alike: [Size?]) -> Bool {
  if edit_index is some(index) { index < alike.size } else { true }
}

// What a kind's number and a start stand for.
spec fn seen_as(meeting: (Int, Int), kinds: [Kind], old_series: Series) -> Seen {
  kind = kinds.get(meeting.0)
    else return Seen { details: none, start: 0, clock: :utc, length: Length {}, end_clock: :utc }
  seen(old_series, kind.edit_index, kind.slot, meeting.1)
}

spec fn are_sorted_into(
  occurrences: [Occurrence],
  meetings: [Meeting],
  kinds: [Kind],
  old_series: Series,
) -> Bool {
  meetings.size == occurrences.size and every i, one in occurrences {
    seen_as((meetings[i].kind, meetings[i].start), kinds, old_series)
      == seen(old_series, one.edit_index, one.slot, one.slot.start.wall)
  }
}

spec fn is_entry_for(entry: Entry, run: Run, kinds: [Kind]) -> Bool {
  kinds.get(run.first.kind) is some(kind)
    and entry.edit_index == kind.edit_index
    and is_like(entry.first, kind.slot)
    and entry.first.start.wall == run.first.start
    and entry.interval == run.interval
    and entry.count == run.count
}

proof fn entries_show_the_runs(
  entries: [Entry],
  ordered: [Run],
  kinds: [Kind],
  old_series: Series,
) {
  require entries.size == ordered.size
  require every i, entry in entries { is_entry_for(entry, ordered[i], kinds) }
  claim entries.flat_map(entry => seen_in(entry, old_series))
    == ordered.flat_map(run => runs.shown(run)).map(meeting => seen_as(meeting, kinds, old_series))
  decreases entries.size

  if entries.size > 0 {
    last = entries.size - 1
    entries_show_the_runs(entries[..last], ordered[..last], kinds, old_series)
  }
}

proof fn count_by_runs(some_runs: [Run], meeting: (Int, Int)) {
  claim some_runs.flat_map(run => runs.shown(run)).count_of(meeting)
    == some_runs.sum(run => runs.shown(run).count_of(meeting))
}

proof fn runs_show_the_meetings(
  ordered: [Run],
  best: [Run],
  meetings: [Meeting],
  kinds: [Kind],
  occurrences: [Occurrence],
  old_series: Series,
) {
  require is_permutation(ordered, best), are_sorted_into(occurrences, meetings, kinds, old_series)
  require is_permutation(best.flat_map(run => runs.shown(run)), runs.listed(meetings))
  claim is_permutation(
    ordered.flat_map(run => runs.shown(run)).map(meeting => seen_as(meeting, kinds, old_series)),
    occurrences.map(one => seen(old_series, one.edit_index, one.slot, one.slot.start.wall)),
  )

  shown = ordered.flat_map(run => runs.shown(run))
  prove every meeting in shown + best.flat_map(run => runs.shown(run)) {
    shown.count_of(meeting) == best.flat_map(run => runs.shown(run)).count_of(meeting)
  } by {
    // Sorting the runs doesn't change how often they show a meeting.
    count_by_runs(ordered, meeting)
    count_by_runs(best, meeting)

    // The two counts are sums of the same terms, in another order.
    permutation_sum(ordered, best, run => runs.shown(run).count_of(meeting))
  }

  prove is_permutation(shown, runs.listed(meetings))
  prove runs.listed(meetings).map(meeting => seen_as(meeting, kinds, old_series))
    == occurrences.map(one => seen(old_series, one.edit_index, one.slot, one.slot.start.wall))
}
