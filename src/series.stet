// Reads the events that share a UID as one series, with its rules and its exceptions.
part proofs/series

import ./cancellations {
  CanceledMeetings, Cancellation, Reach, is_listed_if_exdate, is_readable, is_spared, skips,
}
import ./edits { Edit, are_different_edits }
import ./exceptions {
  cancels, counts, is_canceled_by, is_edit_by, is_listed_if_cancellation, is_noted_if_canceled,
  replaces, restores, says_onward,
}
import ./ical { Component }
import ./note { Note }
import ./patterns { Pattern, has_no_exrule }
import ./series_clock { Original, id_of }
import ./slot
import ./times { LocalTime }
import ./versions { is_among, is_as_new, is_canceled, says_canceled }
import ./zones { Zones }

// There's no pattern if it was canceled, or if the calendar's owner was only asked to some of the
// meetings. `cancellations` has those that count, if there's a pattern to check them against, and
// `notes` has what reading the events showed, for any stage. The events still have the properties
// that `dropped` names, since one may cancel a meeting or say which version is newest.
pub type Series {
  pub readonly pattern: Pattern? = none,
  pub readonly edits: List<Edit> = [],
  pub readonly onward: List<Size> = [],
  pub readonly canceled: CanceledMeetings = CanceledMeetings {},
  pub readonly cancellations: List<Cancellation> = [],
  pub readonly notes: List<Note> = [],
  pub readonly dropped: Set<Text>,
}
  // The edits are in order, and no meeting has two of a kind.
  claim every j in 0..@edits.size {
    every i in 0..j { @edits[i].original.instant <= @edits[j].original.instant }
  }
  claim are_different_edits(@edits)
  // An EXRULE would be copied to the new calendar as if it were a detail.
  claim if @pattern is some(pattern) { has_no_exrule(pattern.event) }
  claim every change in @edits { has_no_exrule(change.event) }
  // `onward` has the indexes of the edits that go on, in order.
  claim every index in @onward { index < @edits.size and @edits[index].is_onward }
  claim every index, change in @edits {
    if change.is_onward { @onward.has(index) }
  }
  claim every j in 0..@onward.size {
    every i in 0..j { @onward[i] < @onward[j] }
  }
  // The other kinds of note depend on the series' meetings.
  claim every note in @notes { note is :outdated(_) | :canceled_edit(_, _) }

// Whether it's a single appointment, which never repeated.
pub fn Series.is_one_off(self) -> Bool {
  @pattern is some(pattern) and pattern.rules.size + pattern.added.size + @edits.size == 0
}

pub fn read(events: [Component], zones: Zones, dropped: Set<Text> = Set()) -> Series {
  claim if succeeds { identical(result.dropped, dropped) }

  // The pattern is a newest main event, and isn't canceled.
  claim if succeeds and result.pattern is some(pattern) {
    is_newest_main(pattern.event, events)
      and not says_canceled(pattern.event)
      and slot.read(pattern.event, zones) == pattern.first
  }

  // Without one, either there's no main event, or a newest one is canceled and nothing is left.
  claim if succeeds and result.pattern is none and has_main(events) {
    result.edits.is_empty()
      and any main in events { is_newest_main(main, events) and says_canceled(main) }
  }

  // Every EXDATE of the pattern could be read, and counts.
  claim if succeeds and result.pattern is some(pattern) {
    every property in pattern.event.properties { is_readable(property, pattern.first.start, zones) }
  }

  claim if succeeds and result.pattern is some(pattern) {
    every meeting: Original {
      if skips(pattern.event, pattern.first.start, meeting, zones) {
        not is_spared(meeting, result.canceled)
      }
    }
  }

  // So does every event that cancels or edits a meeting, or else a version that's at least as new.
  claim if succeeds and (result.pattern is not none or not has_main(events)) {
    first = start_of(result.pattern, events, zones)
    every event in events {
      every reach: Reach {
        counts(event, reach, events, first, result.edits, result.canceled, zones)
      }
    }
  }

  // A canceled meeting is held only if a newer version of the cancellation is about it too.
  claim if succeeds and (result.pattern is not none or not has_main(events)) {
    first = start_of(result.pattern, events, zones)
    every event in events {
      every meeting: Original {
        if cancels(event, first, meeting, zones) and is_spared(meeting, result.canceled) {
          any newer in events { restores(newer, event, first, meeting, zones) }
        }
      }
    }
  }

  // The later meetings lose a "this and future" edit only to another such event.
  claim if succeeds and (result.pattern is not none or not has_main(events)) {
    first = start_of(result.pattern, events, zones)
    every event in events {
      not says_onward(event) or any newer in events {
        replaces(newer, event, first, zones)
          and says_onward(newer)
          and (says_canceled(newer)
            or any change in result.edits { identical(change.event, newer) and change.is_onward })
      }
    }
  }

  // Every value of an EXDATE is listed, and so is every canceling event that isn't outdated.
  claim if succeeds and result.pattern is some(pattern) {
    lists_cancellations(result.cancellations, pattern, events, result.notes, zones)
  }

  // Every edit of a canceled meeting has a note, unless it's outdated.
  claim if succeeds and (result.pattern is not none or not has_main(events)) {
    first = start_of(result.pattern, events, zones)
    every event in events {
      result.notes.has(:outdated(event.line))
        or is_noted_if_canceled(event, result.notes, first, result.canceled, zones)
    }
  }

  // Nothing else is canceled or edited.
  claim if succeeds {
    first = start_of(result.pattern, events, zones)
    every meeting: Original {
      is_spared(meeting, result.canceled)
        or (result.pattern is some(pattern)
          and skips(pattern.event, pattern.first.start, meeting, zones))
        or is_canceled_by(events, first, meeting, zones)
    }
  }

  claim if succeeds {
    first = start_of(result.pattern, events, zones)
    every change in result.edits { is_edit_by(events, first, change, zones) }
  }

  var pattern: Pattern? = none, exdates = List<Cancellation>(), outdated = List<Int>()
  if latest_main(events, dropped, edit outdated) is some(main) {
    // This names the event that the second claim asks for.
    prove any event in events { identical(event, main) and is_newest_main(event, events) }
    if is_canceled(main) { return Series { notes: notes_on(outdated), dropped } }
    given = patterns.read(main, zones)
    exdates = cancellations.read_exdates(main, given.first.start, zones)
    pattern = given
  }

  first = start_of(pattern, events, zones)
  var canceled = CanceledMeetings.named_by(exdates)
  found = exceptions.read(events, first, dropped, edit canceled, zones)
  outdated.append(found.outdated)
  var onward = List<Size>()
  for index, change in found.edits {
    if change.is_onward { onward.push(index) }
  }

  (by_events, canceled_edits) =
    exceptions.list_current(events, first, pattern is not none, canceled, outdated, zones)
  Series {
    pattern,
    edits: take found.edits,
    onward,
    canceled,
    cancellations: exdates + by_events,
    notes: notes_on(outdated) + canceled_edits,
    dropped,
  }
}

fn notes_on(outdated: [Int]) -> List<Note> { outdated.map(line => Note.outdated(line)) }

// Returns the newest of the events that aren't exceptions.
fn latest_main(events: [Component], dropped: Set<Text>, edit outdated: List<Int>) -> Component? {
  claim if succeeds {
    if result is some(main) { is_newest_main(main, events) } else { not has_main(events) }
  }

  mains = events.filter(event => event.all("RECURRENCE-ID").is_empty())
  if mains.is_empty() { return none }
  main = versions.newest(mains, dropped)
  outdated.append(versions.outranked_lines(mains))
  main
}

// Returns when the series starts, which gives it its clock.
fn start_of(pattern: Pattern?, events: [Component], zones: Zones) -> LocalTime? {
  claim if pattern is some(given) { result == given.first.start }

  if pattern is some(given) {
    given.first.start
  } else {
    series_clock.stand_in_start(events, zones)
  }
}
