// Says what a rule's UNTIL means. One in UTC is an instant, which a floating or an all-day series
// has no zone to place.
import ./ical { Problem }
import ./patterns { Pattern }
import ./rule { Rule }
import ./series_clock { Original }
import ./times { Clock, LocalTime, Wall, day_seconds }
import ./zones { Zones }

pub type Verdict = within | past | unclear

// Says whether one of the rule's times is past its UNTIL.
pub fn judge(rule: Rule, original: Original) -> Verdict {
  some(end) = rule.until else return :within
  if is_unclear(end, original.start) { return :unclear }
  is_past = if end.clock is :utc {
    original.instant > end.wall
  } else {
    original.start.wall > times.last_second(end).wall
  }

  if is_past { :past } else { :within }
}

// Whether it would take a zone, which the series doesn't have, to say if `start` is past `end`.
fn is_unclear(end: LocalTime, start: LocalTime) -> Bool {
  // If it says no for an all-day meeting, every zone agrees with UTC on whether the series has it,
  // or else `end` is taken for a midnight.
  claim if not result and end.clock is :utc and start.clock is :all_day {
    is_taken_for_midnight(end, start) or every offset in -12 * 3600..=14 * 3600 {
      (start.wall > end.wall + offset) == (start.wall > end.wall)
    }
  }

  if end.clock is not :utc or start.clock.is_absolute() { return false }

  // A Z is often just added to the last meeting's time, or to the end of its day.
  ahead = start.wall - end.wall
  if ahead == 0 or times.second_of_day(end.wall) == day_seconds - 1 { return false }

  // Some zone's midnight includes the day that begins then, and the second before it doesn't. Every
  // zone has its midnight on a whole quarter of an hour in UTC.
  midnight = if ahead > 0 { end.wall + 1 } else { end.wall }
  if start.clock is :all_day and midnight % (15 * 60) == 0 { return false }

  -12 * 3600 <= ahead <= 14 * 3600  // The range of the world's zones.
}

// A zone is a whole number of quarters of an hour from UTC. The day that begins at its midnight is
// included, and a second earlier it isn't. 23:59:59 in UTC stands for the end of that date
// anywhere.
spec fn is_taken_for_midnight(end: LocalTime, day: LocalTime) -> Bool {
  (end.wall + 1).floor_mod(86_400) == 0
    or end.wall == day.wall
    or (end.wall.floor_mod(900) == 0 and day.wall < end.wall)
    or ((end.wall + 1).floor_mod(900) == 0 and day.wall > end.wall)
}

// Reads the UNTIL as what the company's clocks showed then. `clock` is the series'.
pub fn in_company(rule: Rule, clock: Clock, zones: Zones) -> Rule {
  some(end) = rule.until else return rule
  Rule { ..rule, until: zones.in_company(end, clock) else end }
}

// Reads an UNTIL in UTC as a local time if the series has no zone, so that it's never unclear.
pub fn as_local(rule: Rule, clock: Clock) -> Rule {
  if rule.until is some(end) and end.clock is :utc and not clock.is_absolute() {
    return Rule { ..rule, until: LocalTime { ..end, clock: :floating } }
  }

  rule
}

pub fn unclear_problem(pattern: Pattern, start: Wall) -> Problem {
  Problem {
    line: pattern.event.line,
    message: "this series has no time zone, so its UNTIL in UTC doesn't say"
      + " if it meets on {times.date_of(start)}. Give one with --zone",
  }
}
