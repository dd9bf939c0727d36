// When a meeting starts and how long it lasts.
import time { Date, DayNumber }
import ./ical { Component, Property }
import ./times { Clock, Length, LocalTime, Wall, day_seconds }
import ./zones { Zones }

// The end may be shown on another clock than the start, as a flight's is.
pub data Slot { start: LocalTime, length: Length, end_clock: Clock }

pub fn read(event: Component, zones: Zones) -> Slot {
  dtstart = event.required("DTSTART")
  start = zones.read(dtstart, dtstart.value)
  duration = event.optional("DURATION")
  if event.optional("DTEND") is some(dtend) {
    if duration is not none { fail dtend.problem("and DURATION can't both be given") }
    return ending(start, dtend, zones.read(dtend, dtend.value), zones)
  }

  if duration is some(property) { return lasting(start, property, property.value) }
  of(start, Length {}, start.clock)
}

pub fn ending(start: LocalTime, property: Property, take end: LocalTime, zones: Zones) -> Slot {
  if end.clock is :floating and start.clock is not :all_day { end.clock = start.clock }
  if end.clock != start.clock and not (end.clock.is_absolute() and start.clock.is_absolute()) {
    fail property.problem("isn't the same kind of time as the start")
  }

  seconds = zones.instant(end) - zones.instant(start)
  if seconds < 0 { fail property.problem("is before the start") }

  // UTC is only a way to write an instant, and not a place where the meeting ends.
  of(start, Length { seconds }, if end.clock is :utc { start.clock } else { end.clock })
}

pub fn lasting(start: LocalTime, property: Property, text: Str) -> Slot {
  length = times.parse_length(text.trim()) else fail property.problem("isn't a length such as PT1H")
  if start.clock is :all_day and length.seconds % day_seconds != 0 {
    fail property.problem("of an all-day event isn't in whole days")
  }

  of(start, length, start.clock)
}

// Gives equal lengths one form, so that they compare as equal. Only a zone's days vary in length.
fn of(start: LocalTime, length: Length, end_clock: Clock) -> Slot {
  if start.clock is :zoned(_) { return Slot { start, length, end_clock } }
  seconds = length.days * day_seconds + length.seconds
  is_one_day = start.clock is :all_day and seconds == 0
  Slot {
    start,
    length: Length { seconds: if is_one_day { day_seconds } else { seconds } },
    end_clock,
  }
}

// The day that it starts on, by its own clock.
pub fn Slot.day(self) -> DayNumber { times.day_of(@start.wall) }

// Puts a slot that's written in UTC on its series' clock, since some programs write edits that way.
// One in the second pass of an hour stays in UTC, unless it's only a pattern for later meetings.
pub fn Slot.localized(self, clock: Clock, is_pattern: Bool, zones: Zones) -> Slot {
  if @start.clock is not :utc or clock is not :zoned(_) { return self }
  local = if is_pattern { zones.shown(@start.wall, clock) } else { zones.local(@start.wall, clock) }
  start = local else return self
  Slot { start, length: @length, end_clock: if @end_clock is :utc { clock } else { @end_clock } }
}

// Makes a slot that has a zone into a floating one, by the company's clocks.
pub fn Slot.in_company(self, zones: Zones) -> Slot {
  if not @start.clock.is_absolute() { return self }
  start = zones.in_company(@start, :floating) else return self
  of(start, @length, :floating)
}

// Whether the meeting ends after a day begins, by its start's clock.
pub fn Slot.ends_after(self, day: Date, zones: Zones) -> Bool {
  clock = @start.clock
  wall = Wall.of(@start.wall + @length.days * day_seconds) else return true  // It's after 9999.
  zones.instant(LocalTime { wall, clock }) + @length.seconds
    > zones.instant(LocalTime { wall: day.day_number() * day_seconds, clock })
}

// Whether two slots differ in nothing but when they start.
pub spec fn is_like(slot: Slot, other: Slot) -> Bool {
  slot.start.clock == other.start.clock
    and slot.length == other.length
    and slot.end_clock == other.end_clock
}

spec fn is_end_of(end: LocalTime, slot: Slot, zones: Zones) -> Bool {
  end.clock == slot.end_clock
    and slot.length.days == 0
    and zones.instant(end) - zones.instant(slot.start) == slot.length.seconds
}

// Returns DTSTART, and DTEND or DURATION unless the meeting takes no time.
pub fn Slot.properties(self, is_series: Bool, zones: Zones) -> List<Property> {
  claim 1 <= result.size <= 2 and result[0] == @start.property("DTSTART")
  claim every property in result { property.name is "DTSTART" | "DTEND" | "DURATION" }
  claim if result.size == 1 {
    @length.days == 0 and @length.seconds == 0
  } else {
    result[1] == Property { name: "DURATION", value: @length.text() } or any end: LocalTime {
      is_end_of(end, self, zones) and result[1] == end.property("DTEND")
    }
  }

  start = @start.property("DTSTART")
  if @length == Length {} { return [start] }
  if @plain_end(is_series, zones) is some(end) { return [start, end.property("DTEND")] }
  [start, Property { name: "DURATION", value: @length.text() }]
}

// Returns the end, if a DTEND says it exactly. If the clocks change during a series' first meeting,
// programs disagree on how long a DTEND makes the others.
fn Slot.plain_end(self, is_series: Bool, zones: Zones) -> LocalTime? {
  claim if result is some(end) { is_end_of(end, self, zones) }

  if @length.days != 0 { return none }
  end = try zones.local(zones.instant(@start) + @length.seconds, @end_clock)
  clocks_change = end.clock == @start.clock and end.wall - @start.wall != @length.seconds
  if is_series and clocks_change { none } else { end }
}
