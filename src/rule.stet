// Reads a repeat rule, the RRULE of RFC 5545, 3.3.10.
import ./ical { Property }
import ./times { LocalTime }

pub type Frequency = secondly | minutely | hourly | daily | weekly | monthly | yearly
pub type Positive = Int where 1 <= it < 1 << 31  // The range of an INTEGER in RFC 5545.

// Weekdays go from 1 for Monday to 7. The last Friday has an `nth` of -1, and every Friday has 0.
pub data NthWeekday { nth: Int, weekday: Int }

// An empty list is a part that the rule doesn't have. A negative number counts from the end.
pub data Rule {
  frequency: Frequency,
  interval: Positive = 1,
  count: Positive? = none,
  until: LocalTime? = none,
  week_start: Int = 1,
  months: List<Int> = [],
  week_numbers: List<Int> = [],
  year_days: List<Int> = [],
  month_days: List<Int> = [],
  weekdays: List<NthWeekday> = [],
  hours: List<Int> = [],
  minutes: List<Int> = [],
  seconds: List<Int> = [],
  positions: List<Int> = [],
}

const weekday_names: List<Text> = ["MO", "TU", "WE", "TH", "FR", "SA", "SU"]

// Refuses any part that it doesn't know, since to skip one would give the wrong dates.
pub fn read(property: Property) -> Rule {
  var rule = Rule { frequency: :daily }, seen = Set<Text>()
  text = property.value.trim().upper_ascii()
  for part in text.split(';') {
    if part.is_empty() { continue }
    (name, value) = part.cut('=')
    if not seen.add(name) { fail property.problem("has {name} twice") }
    rule = rule.with_part(name, value else "")
      else fail property.problem("has \"{part}\", which isn't valid or isn't supported")
  }

  if not seen.has("FREQ") { fail property.problem("has no FREQ") }
  if rule.frequency is not :yearly and not rule.week_numbers.is_empty() {
    fail property.problem("has BYWEEKNO, but isn't yearly")
  }

  if rule.frequency is not :monthly | :yearly and rule.weekdays.any(day => day.nth != 0) {
    fail property.problem("numbers a weekday, but isn't monthly or yearly")
  }

  rule
}

fn Rule.with_part(take self, name: Str, value: Str) -> Rule? {
  match name {
    "FREQ" => @frequency = try Frequency.from_name(value.lower_ascii())
    "INTERVAL" => @interval = try Positive.of(try value.to_int())
    "COUNT" => @count = try Positive.of(try value.to_int())
    "UNTIL" => @until = try times.parse(value)
    "WKST" => @week_start = try parse_weekday(value)
    "BYMONTH" => @months = try parse_numbers(value, 1, 12)
    "BYWEEKNO" => @week_numbers = try parse_ordinals(value, 53)
    "BYYEARDAY" => @year_days = try parse_ordinals(value, 366)
    "BYMONTHDAY" => @month_days = try parse_ordinals(value, 31)
    "BYDAY" => for item in value.split(',') { @weekdays.push(try parse_nth_weekday(item.trim())) }
    "BYHOUR" => @hours = try parse_numbers(value, 0, 23)
    "BYMINUTE" => @minutes = try parse_numbers(value, 0, 59)
    "BYSECOND" => @seconds = try parse_numbers(value, 0, 59)
    "BYSETPOS" => @positions = try parse_ordinals(value, 366)
    else => return none
  }

  self
}

// Returns the numbers in order, each of them once.
fn parse_numbers(text: Str, low: Int, high: Int) -> List<Int>? {
  var numbers = List<Int>()
  for item in text.split(',') {
    number = try item.trim().to_int()
    if not (low <= number <= high) { return none }
    numbers.push_unique(number)
  }

  numbers.sorted()
}

fn parse_ordinals(text: Str, max_ordinal: Int) -> List<Int>? {
  ordinals = try parse_numbers(text, -max_ordinal, max_ordinal)
  if ordinals.has(0) { none } else { ordinals }
}

fn parse_weekday(text: Str) -> Int? { 1 + try weekday_names.find_where(name => name == text) }

fn parse_nth_weekday(text: Str) -> NthWeekday? {
  weekday = try parse_weekday(text.last_bytes(2))
  number = text[..text.size - 2]
  nth = if number.is_empty() { 0 } else { (try parse_ordinals(number, 53))[0] }
  NthWeekday { nth, weekday }
}
