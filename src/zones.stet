// Converts between local times and instants, which are seconds since 1970 in UTC. A floating time
// or a date has no real instant, and is counted as if it were in UTC.
import time
import tzdata
import zone { Zone }
import ./ical { Component, Problem, Property }
import ./repeats
import ./rule
import ./times { Clock, LocalTime, Wall, day_seconds }

pub type Zones { by_name: Map<Text, Zone>, company: Company = :unnamed }

// The zone of --zone. One that can't be read only has a calendar refused if it's needed.
type Company = unnamed | named(Text) | unreadable(Problem)

// Neither the calendar nor IANA has the zone of --zone.
pub data UnknownZone { name: Text }

// Loads the zones that the events name.
pub fn Zones.of(calendar: Component) -> Zones {
  definitions = definitions_in(calendar)
  var by_name = Map<Text, Zone>()
  for child in calendar.children {
    if child.name != "VEVENT" { continue }
    for property in child.properties {
      name = property.parameter("TZID") else continue
      if not by_name.has(name) and load(name, definitions) is some(known) { by_name[name] = known }
    }
  }

  Zones { by_name }
}

// Loads the company's zone too, if it has one.
pub fn Zones.with_company(calendar: Component, company: Text?) -> Zones {
  var zones = Zones.of(calendar)
  name = company else return zones
  if not zones.by_name.has(name) {
    found = load(name, definitions_in(calendar)) catch problem {
      zones.company = :unreadable(problem)
      return zones
    }

    zones.by_name[name] = found else fail UnknownZone { name }
  }

  zones.company = :named(name)
  zones
}

fn definitions_in(calendar: Component) -> Map<Text, List<Component>> {
  var definitions = Map<Text, List<Component>>()
  for child in calendar.children {
    if child.name != "VTIMEZONE" { continue }
    name = child.required("TZID").value.replace("\\,", ",").replace("\\;", ";")
    definitions.get_or_insert(name, []).push(child)
  }

  definitions
}

// The calendar's own definition comes before IANA's.
fn load(name: Str, definitions: Map<Text, List<Component>>) -> Zone? {
  if definitions.get(name) is some(copies) { read_zone(copies) } else { tzdata.load(name) }
}

// Reads a time that's all or part of a property's value, and checks that its zone is known.
pub fn Zones.read(self, property: Property, text: Str) -> LocalTime {
  local = times.read(property, text)
  if local.clock is :zoned(name) and not @by_name.has(name) {
    fail property.problem("is in the unknown time zone \"{name}\"")
  }

  is_marked_as_date =
    property.parameter("VALUE") is some(mark) and mark.equals_no_case_ascii("DATE")
  if is_marked_as_date and local.clock is not :all_day and times.second_of_day(local.wall) == 0 {
    fail property.problem("has VALUE=DATE and a time, so it could mean a whole day or its midnight")
  }

  local
}

pub fn Zones.knows(self, clock: Clock) -> Bool {
  if clock is :zoned(name) { @by_name.has(name) } else { true }
}

// As RFC 5545 says, a time that the clocks skip or repeat has the offset from before the change.
pub fn Zones.instant(self, local: LocalTime) -> Int {
  :zoned(name) = local.clock else return local.wall
  as_utc = Moment.from_seconds(local.wall)
  shown = zone.LocalTime { date: time.date(as_utc), time: time.time_of_day(as_utc) }
  match @named(name).to_moment(shown) {
    :unique(moment) | :ambiguous(moment, _) | :skipped(_, moment) => moment.seconds()
  }
}

// Returns the time on `clock` that means `instant`. There's none in the second pass of an hour
// that's repeated, or outside the years 0 to 9999.
pub fn Zones.local(self, instant: Int, clock: Clock) -> LocalTime? {
  local = try @shown(instant, clock)
  if @instant(local) == instant { local } else { none }
}

// Returns what `clock` shows at `instant`, even in the second pass of an hour.
pub fn Zones.shown(self, instant: Int, clock: Clock) -> LocalTime? {
  moment = try Moment.checked_from_seconds(instant)
  offset = if clock is :zoned(name) { @named(name).offset_at(moment).seconds } else { 0 }
  LocalTime { wall: try Wall.of(instant + offset), clock }
}

pub fn Zones.has_company(self) -> Bool { @company is not :unnamed }

// Returns what the company's clocks showed at a time that has a zone, as a floating time, or as a
// date if `clock` is all-day. There's none without --zone, or outside the years 0 to 9999.
pub fn Zones.in_company(self, given: LocalTime, clock: Clock) -> LocalTime? {
  if @company is :unreadable(problem) { fail problem }
  :named(name) = @company else return none
  own: Clock = :zoned(name)
  wall = if given.clock == own { given.wall } else { (try @shown(@instant(given), own)).wall }
  LocalTime { wall: if clock is :all_day { times.day_of(wall) * day_seconds } else { wall }, clock }
}

fn Zones.named(self, name: Str) -> read Zone {
  @by_name.get(name) else panic("a zone's name is checked as it's read")
}

// One change of the clocks. The offsets are in seconds ahead of UTC.
data Change { instant: Int, before: zone.OffsetSeconds, after: zone.OffsetSeconds }

// Calendars that were joined may each have brought a copy of a zone's definition.
fn read_zone(copies: [Component]) -> Zone {
  definition = copies[0]
  changes = read_changes(definition)
  var seen = Set.of([definition.text()])  // Reading is slow, so exact copies are skipped.
  for other in copies {
    if seen.add(other.text()) and Set.of(read_changes(other)) != Set.of(changes) {
      fail Problem {
        line: other.line,
        message: "this time zone has the same TZID as the one on line {definition.line},"
          + " but other rules",
      }
    }
  }

  earliest = changes.min_by(change => change.instant)
    else fail Problem { line: definition.line, message: "VTIMEZONE has no STANDARD or DAYLIGHT" }
  Zone.from_changes(zone.Offset { seconds: earliest.before, name: "" }, changes.map(change => {
    (Moment.from_seconds(change.instant), zone.Offset { seconds: change.after, name: "" })
  }))
}

fn read_changes(definition: Component) -> List<Change> {
  var changes = List<Change>()
  for child in definition.children {
    if child.name is not "STANDARD" | "DAYLIGHT" { continue }
    before = read_offset(child.required("TZOFFSETFROM"))
    after = read_offset(child.required("TZOFFSETTO"))
    for instant in onsets(child, before) { changes.push(Change { instant, before, after }) }
  }

  changes
}

// Lists the instants at which a STANDARD or a DAYLIGHT takes effect.
fn onsets(observance: Component, offset_before: Int) -> List<Int> {
  start = observance.required("DTSTART")
  first = times.read(start, start.value)
  var instants: List<Int> = [at_offset(first, offset_before)]
  for property in observance.all("RDATE") {
    for text in property.value.split(',') {
      instants.push(at_offset(times.read(property, text), offset_before))
    }
  }

  for property in observance.all("RRULE") {
    yearly = rule.read(property)
    var previous: Wall? = none
    repeats.each_after(yearly, first.wall, wall => {
      if previous is some(earlier) and wall - earlier < 28 * day_seconds {
        fail property.problem("changes the clocks more than once a month")
      }

      previous = wall
      instant = wall - offset_before
      if yearly.until is some(until)
          and instant > at_offset(times.last_second(until), offset_before) {
        return false
      }

      instants.push(instant)
      true
    })
  }

  instants
}

fn at_offset(local: LocalTime, offset: Int) -> Int {
  if local.clock is :utc { local.wall } else { local.wall - offset }
}

// Reads +0100 or -004430.
fn read_offset(property: Property) -> zone.OffsetSeconds {
  text = property.value.trim()
  digits = text.strip_prefix("+") else text.strip_prefix("-") else ""
  size = times.parse("19700101T{digits}{if digits.size == 4 { "00" } else { "" }}")
    else fail property.problem("isn't an offset such as +0100")
  if text.starts_with("-") { -size.wall } else { size.wall }
}
