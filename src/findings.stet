// Finds the notes on a series. The report puts them in order, and words them.
import time { DayNumber }
import ./cancellations { Cancellation, is_named, strike_off }
import ./details
import ./note { Note }
import ./occurrences { Occurrence }
import ./originals { beyond_rules }
import ./patterns { dates_of }
import ./series { Series }
import ./slot { Slot }
import ./stage { Stage, is_due }
import ./times
import ./zones { Zones }

// Returns the notes from reading the events. An edit of a canceled meeting only has its note in the
// stage that it would start in.
pub fn from_reading(series: Series, stage: Stage) -> List<Note> {
  series.notes.filter(note => if note is :canceled_edit(_, day) { stage.has(day) } else { true })
}

// An edit is stray if its series doesn't have the meeting that it replaces. One that's canceled
// has another note.
pub fn on_stray_edits(series: Series, originals: Map<Int, Slot>) -> List<Note> {
  claim every note in result { note is :extra_edit(_) | :edit_after_end(_) }

  if series.pattern is none { return [] }
  strays = series.edits.filter(change => {
    not change.is_onward
      and not originals.has(change.original.instant)
      and not series.canceled.covers(change.original)
  })

  if strays.is_empty() { return [] }
  end = occurrences.end_of(series, originals)
  strays.map(change => {
    line = change.event.line
    if occurrences.is_after(change, end) {
      Note.edit_after_end(line)
    } else {
      Note.extra_edit(line)
    }
  })
}

// Notes the cancellations in the stage that name no meeting. `meetings` includes the canceled ones.
pub fn on_unmatched(
  series: Series,
  meetings: [Occurrence],
  stage: Stage,
  zones: Zones,
) -> List<Note> {
  claim if succeeds {
    every cancellation in series.cancellations {
      result.has(:unmatched(cancellation))
        or not is_due(cancellation.day, stage)
        or any meeting in meetings { is_named(meeting.original, cancellation.target) }
        or names_a_repeat(cancellation, series, stage, zones)
    }
  }

  claim if succeeds {
    every note in result {
      note is :unmatched(cancellation)
        and series.cancellations.has(cancellation)
        and is_due(cancellation.day, stage)
        and every meeting in meetings { not is_named(meeting.original, cancellation.target) }
    }
  }

  due = series.cancellations.filter(cancellation => stage.has(cancellation.day))
  var sought = Set.of(due.map(cancellation => cancellation.target))
  for at, meeting in meetings {
    invariant every cancellation in due {
      sought.has(cancellation.target)
        == not any done in meetings[..at] { is_named(done.original, cancellation.target) }
    }

    if sought.is_empty() { break }
    strike_off(edit sought, meeting.original)
  }

  left = due.filter(cancellation => sought.has(cancellation.target))
  beyond = beyond_rules(series, left, stage, zones)
  left
    .filter(cancellation => beyond.has(cancellation.target))
    .map(cancellation => Note.unmatched(cancellation))
}

// Like all of a rule's dates, those that `beyond_rules` goes by are only tested.
pub spec fn names_a_repeat(
  cancellation: Cancellation,
  series: Series,
  stage: Stage,
  zones: Zones,
) -> Bool {
  any sought: List<Cancellation> {
    sought.has(cancellation)
      and beyond_rules(series, sought, stage, zones) returns beyond
      and not beyond.has(cancellation.target)
  }
}

// Notes the rules and dates on the meetings' own edits, apart from copies of the main event's.
pub fn on_ignored_dates(series: Series, meetings: [Occurrence]) -> List<Note> {
  claim every note in result { note is :ignored(_, _) }

  applied = meetings.filter_map(meeting => meeting.edit_index)
  on_edits = applied
    .filter(index => not series.edits[index].is_onward)
    .flat_map(index => dates_of(series.edits[index].event))
  if on_edits.is_empty() { return [] }
  on_main = if series.pattern is some(pattern) { dates_of(pattern.event) } else { [] }
  copies = Set.of(on_main.map(property => details.canonical_line(property)))
  on_edits
    .filter(property => not copies.has(details.canonical_line(property)))
    .map(property => Note.ignored(property.name, property.line))
}

// Notes what's on either side of a stage that has a first day.
pub fn around_stage(
  earlier: [Occurrence],
  next_day: DayNumber?,
  stage: Stage,
  zones: Zones,
) -> List<Note> {
  claim are_around_stage(result, earlier, next_day, stage, zones)
  claim every note in result { note is :under_way(_, _) | :next_meeting(_) }

  first_day = stage.from else return []
  var notes = earlier
    .filter(meeting => meeting.slot.ends_after(first_day, zones))
    .map(meeting => Note.under_way(meeting.slot.day(), first_day))
  if next_day is some(day) { notes.push(:next_meeting(day)) }
  notes
}

// Each earlier meeting that runs on into the stage has a note with its day, and so does the next.
pub spec fn are_around_stage(
  notes: [Note],
  earlier: [Occurrence],
  next_day: DayNumber?,
  stage: Stage,
  zones: Zones,
) -> Bool {
  first_day = stage.from else return true
  every meeting in earlier {
    if meeting.slot.ends_after(first_day, zones) {
      notes.has(:under_way(times.day_of(meeting.slot.start.wall), first_day))
    }
  } and if next_day is some(day) { notes.has(:next_meeting(day)) }
}
