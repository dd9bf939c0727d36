// Dates, times and lengths of time, as iCalendar writes them.
import time
import ./ical { Property }

pub const day_seconds = 24 * 60 * 60

// What a clock shows, in seconds since it showed 1970-01-01 00:00. It covers the years 0 to 9999.
pub type Wall = Int where -62_167_219_200 <= it <= 253_402_300_799

// A floating time is in the local time of whoever reads it.
pub type Clock = all_day | floating | utc | zoned(Text)

// Whether a time on this clock is one real instant, wherever it's read.
pub fn Clock.is_absolute(self) -> Bool { self is :utc | :zoned(_) }

pub data LocalTime { wall: Wall, clock: Clock }

// `days` follow the clock, so one may have 23 or 25 hours, while `seconds` really elapse.
pub data Length { days: Int = 0, seconds: Int = 0 }

pub fn day_of(wall: Wall) -> time.DayNumber { wall.floor_div(day_seconds) }
pub fn date_of(wall: Wall) -> time.Date { time.Date.from_day_number(day_of(wall)) }
pub fn second_of_day(wall: Wall) -> Int { wall.floor_mod(day_seconds) }

// A date that ends a range includes all of that day.
pub fn last_second(end: LocalTime) -> LocalTime {
  if end.clock is not :all_day { return end }
  LocalTime { wall: end.wall + day_seconds - 1, clock: :floating }
}

// Reads 20270129, 20270129T093000 or 20270129T093000Z. Only the second of these takes the zone.
pub fn parse(text: Str, zone_name: Text? = none) -> LocalTime? {
  date = try time.Date.of(try digits(text, 0, 4), try digits(text, 4, 6), try digits(text, 6, 8))
  midnight = date.day_number() * day_seconds
  if text.size == 8 { return LocalTime { wall: midnight, clock: :all_day } }
  if text[8] != 'T' { return none }

  hour = try digits(text, 9, 11)
  time_of_day = try time.TimeOfDay.of(hour, try digits(text, 11, 13), try digits(text, 13, 15))
  clock: Clock = match text[15..] {
    "Z" => :utc
    "" => if zone_name is some(name) { :zoned(name) } else { :floating }
    else => return none
  }

  LocalTime { wall: midnight + time_of_day.ms_since_midnight() / 1000, clock }
}

fn digits(text: Str, start: Int, end: Int) -> Int? {
  Int.of(try (try text.slice(start, end)).parse_digits(10))
}

// Reads a time that's all or part of a property's value.
pub fn read(property: Property, text: Str) -> LocalTime {
  parse(text.trim(), property.parameter("TZID"))
    else fail property.problem("has \"{text}\", which isn't a date or a time")
}

// Spells a day as in 20270129.
pub fn date_digits(wall: Wall) -> Text { "{date_of(wall)}".replace("-", "") }

// Spells a time as `parse` reads it, without its zone's name.
pub fn LocalTime.text(self) -> Text {
  date = date_digits(@wall)
  if @clock is :all_day { return date }
  seconds = second_of_day(@wall)
  time_of_day = (seconds / 3600 * 10_000 + seconds / 60 % 60 * 100 + seconds % 60).zero_pad(6)
  if @clock is :utc { "{date}T{time_of_day}Z" } else { "{date}T{time_of_day}" }
}

pub fn LocalTime.property(self, name: Str) -> Property {
  value = @text()
  match @clock {
    :all_day => Property { name, parameters: [ical.parameter("VALUE", "DATE")], value }
    :floating | :utc => Property { name, value }
    :zoned(zone_name) => Property { name, parameters: [ical.parameter("TZID", zone_name)], value }
  }
}

// Reads a length such as P1W or P1DT2H30M, which can't be negative.
pub fn parse_length(text: Str) -> Length? {
  (date_part, time_part) = (try text.trim_prefix("+").strip_prefix("P")).cut('T')
  if (time_part else date_part).is_empty() { return none }
  Length {
    days: try sum_of_terms(date_part, [("W", 7), ("D", 1)]),
    seconds: try sum_of_terms(time_part else "", [("H", 3600), ("M", 60), ("S", 1)]),
  }
}

fn sum_of_terms(text: Str, units: [(Str, Int)]) -> Int? {
  var rest = text, total = 0
  for (letter, scale) in units {
    (number, some(after)) = rest.cut_text(letter) else continue
    total += Int(try u32.of(try number.parse_digits(10))) * scale
    rest = after
  }

  if rest.is_empty() { total } else { none }
}

pub fn Length.text(self) -> Text {
  days = if @days == 0 { "" } else { "{@days}D" }
  "P{days}T{@seconds / 3600}H{@seconds / 60 % 60}M{@seconds % 60}S"
}
