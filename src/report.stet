// Tells the calendar's owner which series were broken up or cut short, and what was left out.
import printf
import time { Date, DayNumber }
import ./note { Note }
import ./rewrite { Conversion, Entry, Outcome }
import ./stage { Stage }
import ./times

// What has to be said of a series that began earlier, or was broken up or cut short.
spec fn verdict_on(outcome: Outcome, stage: Stage) -> Str? {
  began_earlier = outcome.earlier_count > 0
  match (began_earlier, outcome.entries.size, outcome.next_day is not none) {
    (false, 0 | 1, false) | (true, 0, false) => none
    (false, 0, true) if stage.from is none => "cut short, with no meeting by the end date"
    (false, 0, true) => "cut short, with no meeting in this stage"
    (false, 1, true) => "cut short"
    (false, _, false) => "broken up"
    (false, _, true) => "broken up, cut short"
    (true, 0, true) if stage.from is none => none  // Only a stage has earlier meetings.
    (true, 0, true) => "began earlier, cut short, with no meeting in this stage"
    (true, 1, false) => "began earlier"
    (true, 1, true) => "began earlier, cut short"
    (true, _, false) => "began earlier, broken up"
    (true, _, true) => "began earlier, broken up, cut short"
  }
}

spec fn is_named_in(line: Str, outcome: Outcome, stage: Stage) -> Bool {
  verdict_on(outcome, stage) is some(verdict) and line.ends_with(" (UID {outcome.uid}): {verdict}")
}

// The other kinds of note are left out for an event that ended before the stage.
spec fn are_noted(outcome: Outcome, lines: [Text]) -> Bool {
  every note in outcome.notes {
    if note is :unmatched(_) | :canceled_edit(_, _) | :under_way(_, _) | :next_meeting(_) {
      any line in lines { line.ends_with(wording(note)) }
    }
  }
}

pub fn write(conversion: Conversion, stage: Stage) -> Text {
  // Every series that began earlier, or was broken up or cut short, has a line with its UID, that
  // says which it was.
  claim every outcome in conversion.outcomes {
    verdict_on(outcome, stage) is none or any line in lines_of(conversion, stage) {
      is_named_in(line, outcome, stage) and result.contains(printf.replace_control_chars(line))
    }
  }

  // Every cancellation that names no meeting has its note, and so does every edit of a canceled
  // meeting. In a stage, so does each meeting that's still under way, and the next one.
  claim every outcome in conversion.outcomes { are_noted(outcome, lines_of(conversion, stage)) }

  claim every line in lines_of(conversion, stage) {
    result.contains(printf.replace_control_chars(line))
  }

  lines = lines_of(conversion, stage)
  var text = ""
  for at, line in lines {
    invariant every done in lines[..at] { text.contains(printf.replace_control_chars(done)) }

    text.add(printf.replace_control_chars(line))
    text.add("\n")
  }

  text
}

fn lines_of(conversion: Conversion, stage: Stage) -> List<Text> {
  claim every outcome in conversion.outcomes {
    verdict_on(outcome, stage) is none or any line in result { is_named_in(line, outcome, stage) }
  }

  claim every outcome in conversion.outcomes { are_noted(outcome, result) }

  outcomes = conversion.outcomes
  series = outcomes.sum(outcome => outcome.entries.count(entry => entry.count > 1))
  singles = outcomes.sum(outcome => outcome.entries.count(entry => entry.count == 1))
  meetings = outcomes.sum(outcome => outcome.entries.sum(entry => entry.count))
  broken_up = outcomes.count(outcome => is_broken_up(outcome))
  cut_short = outcomes.count(outcome => outcome.is_cut_short())
  var lines: List<Text> = [
    "The new calendar has {meetings.with_noun("meeting", "meetings")}, in {series.with_commas()} weekly series"
      + " and {singles.with_noun("single event", "single events")}.",
    "Series broken up: {broken_up.with_commas()}."
      + " Cut short after {stage.until}: {cut_short.with_commas()}.",
  ]

  if stage.from is some(from) {
    earlier = outcomes.sum(outcome => outcome.earlier_count)
    lines.push("Left out before {from}: {earlier.with_noun("meeting", "meetings")}.")
  }

  for outcome in outcomes { lines.append(section(outcome, stage)) }
  if not conversion.left_out.is_empty() { lines.push("") }
  for component in conversion.left_out {
    lines.push("The {component.name} on line {component.line} isn't an event, and was left out.")
  }

  lines
}

fn is_broken_up(outcome: Outcome) -> Bool { outcome.entries.size > 1 }

// Whether it has meetings, and they all start before the stage.
fn has_ended(outcome: Outcome) -> Bool {
  outcome.earlier_count > 0 and outcome.entries.is_empty() and not outcome.is_cut_short()
}

// It's empty for a series or an appointment that came through whole, or has no part in the stage.
fn section(outcome: Outcome, stage: Stage) -> List<Text> {
  claim verdict_on(outcome, stage) is none
    or (result.size >= 2 and is_named_in(result[1], outcome, stage))
  claim are_noted(outcome, result)

  if has_ended(outcome) and not outcome.notes.any(note => is_about_stage(note)) { return [] }

  verdicts = verdicts_on(outcome, stage)
  notes = outcome.notes.sorted_by(note => order_of(note)).map(note => wording(note))
  if verdicts.is_empty() and notes.is_empty() { return [] }
  verdict = if verdicts.is_empty() { "kept whole" } else { verdicts.join(", ") }

  var lines: List<Text> = ["", "{title(outcome.title)} (UID {outcome.uid}): {verdict}"]
  for entry in outcome.entries { lines.push("  {describe(entry)}") }
  for at, note in notes {
    invariant every done in notes[..at] {
      any line in lines { line.ends_with(done) }
    }

    lines.push("  {note}")
  }

  lines
}

fn verdicts_on(outcome: Outcome, stage: Stage) -> List<Text> {
  claim if verdict_on(outcome, stage) is some(verdict) {
    result.size > 0 and result.join(", ") == verdict
  }

  if has_ended(outcome) { return ["ended earlier"] }

  var verdicts = List<Text>()
  if outcome.earlier_count > 0 { verdicts.push("began earlier") }
  if is_broken_up(outcome) { verdicts.push("broken up") }
  if outcome.is_cut_short() { verdicts.push("cut short") }
  if outcome.entries.is_empty() {
    span = if stage.from is none { "by the end date" } else { "in this stage" }
    verdicts.push(if outcome.is_cut_short() { "with no meeting {span}" } else { "canceled" })
  }

  verdicts
}

// Whether it's worth a section even if all of the event's meetings start before the stage.
table is_about_stage(note: Note) -> Bool {
  :under_way(_, _) or :next_meeting(_) or :unmatched(_) or :canceled_edit(_, _) => true
  :extra_edit(_) or :edit_after_end(_) or :outdated(_) or :ignored(_, _)        => false
}

// Notes that tie stay in the order that they were found.
fn order_of(note: Note) -> (Int, Int) {
  match note {
    :under_way(began, _) => (0, began)
    :next_meeting(_) => (1, 0)
    :extra_edit(_) | :edit_after_end(_) => (2, 0)
    :outdated(_) => (3, 0)
    :unmatched(cancellation) => (4, cancellation.line)
    :canceled_edit(line, _) | :ignored(_, line) => (4, line)
  }
}

fn wording(note: Note) -> Text {
  match note {
    :under_way(began, first_day) =>
      "The meeting of {with_weekday(began)} is still under way on {first_day}, and was left out."
    :next_meeting(day) => "It next meets on {with_weekday(day)}."
    :extra_edit(line) =>
      "The event on line {line} replaces no meeting of this series, so it counts as an extra one."
    :edit_after_end(line) =>
      "The event on line {line} replaces a meeting after this series ended, and was left out."
    :outdated(line) => "The event on line {line} has a newer version, and was left out."
    :unmatched(missed) => "The cancellation of {with_weekday(missed.day)} on line {missed.line} matches no meeting of this series."
    :canceled_edit(line, _) =>
      "The event on line {line} edits a canceled meeting, so that meeting was left out."
    :ignored(name, line) =>
      "The {name} on line {line} is on an edit of one meeting, and was ignored."
  }
}

// Undoes iCalendar's escapes, with a space for a line break.
fn title(summary: Str) -> Text {
  if summary.is_blank() { return "Untitled" }
  summary.split_text("\\\\")
    .map(part => {
      part.replace("\\n", " ").replace("\\N", " ").replace("\\,", ",").replace("\\;", ";")
    })
    .join("\\")
}

const weekdays: List<Text> = ["Mon", "Tue", "Wed", "Thu", "Fri", "Sat", "Sun"]

fn with_weekday(day: DayNumber) -> Text {
  date = Date.from_day_number(day)
  "{weekdays[date.weekday() - 1]} {date}"
}

fn describe(entry: Entry) -> Text {
  start = entry.first.start
  minutes = times.second_of_day(start.wall) / 60
  time_of_day = if start.clock is :all_day {
    "all day"
  } else {
    "{(minutes / 60).zero_pad(2)}:{(minutes % 60).zero_pad(2)}"
  }

  zone = if start.clock is :utc { " UTC" } else { "" }
  repeat = if entry.count == 1 {
    "once"
  } else if entry.interval == 1 {
    "weekly, {entry.count} times"
  } else {
    "every {entry.interval} weeks, {entry.count} times"
  }

  "{with_weekday(entry.first.day())} {time_of_day}{zone}, {repeat} (UID {entry.uid})"
}
