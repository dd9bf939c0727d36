// Works out the times at which a rule repeats. It's all on the wall clock, and knows no time zones.
import time { Date, DayNumber }
import ./rule { Rule, NthWeekday }
import ./times { Wall, day_seconds }

// Passes each repeat after `first` to `visit`, in order, until that returns false or the rule ends.
// `first` always counts toward COUNT. UNTIL may depend on a zone, so it's left to `visit`.
pub fn each_after<E>(rule: Rule, first: Wall, visit: fn(Wall) -> Bool fails E) {
  var seen = 1
  each_match(with_defaults(rule, times.date_of(first)), first, wall => {
    if wall <= first { return true }
    if rule.count is some(count) and seen >= count { return false }
    seen += 1
    visit(wall)
  })
}

// A rule that names no days repeats on the day that it starts.
fn with_defaults(take rule: Rule, first: Date) -> Rule {
  if rule.weekdays.size + rule.month_days.size + rule.year_days.size > 0 { return rule }
  if rule.frequency is :weekly or not rule.week_numbers.is_empty() {
    rule.weekdays = [NthWeekday { nth: 0, weekday: first.weekday() }]
  } else if rule.frequency is :monthly | :yearly {
    rule.month_days = [first.day]
    if rule.frequency is :yearly and rule.months.is_empty() { rule.months = [first.month] }
  }

  rule
}

fn each_match<E>(rule: Rule, first: Wall, visit: fn(Wall) -> Bool fails E) {
  match rule.frequency {
    :secondly => each_match_by_day(rule, first, 1, visit)
    :minutely => each_match_by_day(rule, first, 60, visit)
    :hourly => each_match_by_day(rule, first, 3600, visit)
    :daily => each_match_by_day(rule, first, day_seconds, visit)
    :weekly | :monthly | :yearly => each_match_by_period(rule, first, visit)
  }
}

// Handles periods of `unit` seconds, which is at most a day. A day's times depend only on which of
// its periods is the first that the interval lands on, so they're worked out once for each.
fn each_match_by_day<E>(rule: Rule, first: Wall, unit: Int, visit: fn(Wall) -> Bool fails E) {
  var times_by_phase = Map<Int, List<Int>>()
  for in_period in times_of_day(rule, first, unit).chunks_by(second => second / unit) {
    edit chosen = times_by_phase.get_or_insert(in_period[0] / unit % rule.interval, [])
    for index in chosen_indexes(rule, in_period.size) { chosen.push(in_period[index]) }
  }

  for day in times.day_of(first)..=last_day {
    phase = (first.floor_div(unit) - day * day_seconds / unit).floor_mod(rule.interval)
    seconds = times_by_phase.get(phase) else continue
    if not has_date(rule, Date.from_day_number(day)) { continue }
    for second in seconds {
      if not visit(day * day_seconds + second) { return }
    }
  }
}

fn each_match_by_period<E>(rule: Rule, first: Wall, visit: fn(Wall) -> Bool fails E) {
  seconds = times_of_day(rule, first, day_seconds)
  var period = 0
  while period_days(rule, times.date_of(first), period) is some((start, end)) {
    days = matching_days(rule, start, end)
    for index in chosen_indexes(rule, days.size * seconds.size) {
      if not visit(days[index / seconds.size] * day_seconds + seconds[index % seconds.size]) {
        return
      }
    }

    period += rule.interval
  }
}

// A time zone's rules are followed to the year 9999, so it pays to skip whole months.
fn matching_days(rule: Rule, start: Int, end: Int) -> List<Int> {
  var days = List<Int>(), day = max(start, first_day)
  while day < end and day <= last_day {
    date = Date.from_day_number(day)
    if has_date(rule, date) and has_week(rule, day - start, end - start) { days.push(day) }
    day += if has_month(rule, date) {
      1
    } else {
      time.days_in_month(date.year, date.month) - date.day + 1
    }
  }

  days
}

const first_day = -719_528  // January 1 of the year 0
const last_day = 2_932_896  // December 31, 9999

// Returns the first day of the week, month or year that's `later` of them after the one that has
// `first` in it, and the day after its last. It's none after the year 9999.
fn period_days(rule: Rule, first: Date, later: Int) -> (Int, Int)? {
  if rule.frequency is :weekly {
    start = start_of_week(rule, first.day_number()) + 7 * later
    return if start <= last_day { (start, start + 7) } else { none }
  }

  if rule.frequency is :monthly {
    month = try first.year_month().plus_months(later)
    return (month.first_day().day_number(), month.last_day().day_number() + 1)
  }

  if rule.week_numbers.is_empty() { return year_days(first.year + later) }

  // A week belongs to the year that its fourth day is in, so week 1 is the one with January 4.
  fourth_day = start_of_week(rule, first.day_number()) + 3
  (start, end) = try year_days(Date.from_day_number(try DayNumber.of(fourth_day)).year + later)
  (start_of_week(rule, start + 3), start_of_week(rule, end + 3))
}

fn year_days(year: Int) -> (Int, Int)? {
  ((try Date.of(year, 1, 1)).day_number(), (try Date.of(year, 12, 31)).day_number() + 1)
}

// Day 0 was a Thursday, which is weekday 4.
fn start_of_week(rule: Rule, day: Int) -> Int { day - (day + 4 - rule.week_start).floor_mod(7) }

fn has_month(rule: Rule, date: Date) -> Bool {
  rule.months.is_empty() or rule.months.has(date.month)
}

fn has_date(rule: Rule, date: Date) -> Bool {
  if not has_month(rule, date) { return false }
  in_month = Place { index: date.day - 1, size: time.days_in_month(date.year, date.month) }
  in_year = Place { index: date.day_of_year() - 1, size: 337 + time.days_in_month(date.year, 2) }
  if not (in_month.is_among(rule.month_days) and in_year.is_among(rule.year_days)) { return false }

  counted_in = if rule.frequency is :yearly and rule.months.is_empty() { in_year } else { in_month }
  rule.weekdays.is_empty() or rule.weekdays.any(day => {
    day.weekday == date.weekday() and (day.nth == 0 or counted_in.by_weeks().is_nth(day.nth))
  })
}

fn has_week(rule: Rule, day_index: Int, day_count: Int) -> Bool {
  Place { index: day_index, size: day_count }.by_weeks().is_among(rule.week_numbers)
}

// An item's place in a row of `size` items, counted from 0.
data Place { index: Int, size: Int }

fn Place.is_nth(self, nth: Int) -> Bool { nth == @index + 1 or nth == @index - @size }

fn Place.is_among(self, ordinals: [Int]) -> Bool {
  ordinals.is_empty() or ordinals.any(nth => @is_nth(nth))
}

// A day's place among the days of its row that have the same weekday.
fn Place.by_weeks(self) -> Place {
  Place { index: @index / 7, size: @index / 7 + 1 + (@size - 1 - @index) / 7 }
}

// Applies BYSETPOS to a period that has `size` matches.
fn chosen_indexes(rule: Rule, size: Int) -> List<Int> {
  if rule.positions.is_empty() { return List.filled_by(size, index => index) }
  indexes = rule.positions.map(nth => if nth > 0 { nth - 1 } else { size + nth })
  Set.of(indexes.filter(index => 0 <= index < size)).into_list().sorted()
}

// Lists the seconds of a day that the rule allows, in order.
fn times_of_day(rule: Rule, first: Wall, unit: Int) -> List<Int> {
  var seconds: List<Int> = [0]
  for (given, scale, count) in [
    (rule.hours, 3600, 24),
    (rule.minutes, 60, 60),
    (rule.seconds, 1, 60),
  ] {
    values: List<Int> = if not given.is_empty() {
      given
    } else if unit <= scale {
      List.filled_by(count, value => value)
    } else {
      [times.second_of_day(first) / scale % count]
    }

    seconds = seconds.flat_map(second => values.map(value => second + value * scale))
  }

  seconds
}
