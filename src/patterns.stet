// Reads what a series' main event says about its dates: the first, the rules and the added ones.
import ./ical { Component, Property }
import ./rule { Rule }
import ./series_clock { lacks_zone, on_clock_of }
import ./slot { Slot }
import ./times { LocalTime }
import ./zones { Zones }

// The event that sets the pattern. `added` has its RDATEs.
pub data Pattern { event: Component, first: Slot, rules: List<Rule>, added: List<Slot> }

pub fn read(event: Component, zones: Zones) -> Pattern {
  claim if succeeds { has_no_exrule(result.event) }
  claim if succeeds {
    identical(result.event, event) and slot.read(event, zones) == result.first
  }

  refuse_exrule(event)
  first = slot.read(event, zones)
  rules = event.all("RRULE").map(property => read_rule(property, first.start))

  var added = List<Slot>()
  for property in event.all("RDATE") {
    for item in property.items() {
      (text, period) = item.cut('/')
      start = on_clock_of(first.start, zones.read(property, text), property, zones)
      added.push(
        if period is some(rest) {
          read_period(first.start, start, property, rest, zones)
        } else {
          Slot { ..first, start }
        }
      )
    }
  }

  Pattern { event, first, rules, added }
}

// Reads the START/END or START/LENGTH of an RDATE, given its start and the rest.
fn read_period(
  first: LocalTime,
  start: LocalTime,
  property: Property,
  rest: Str,
  zones: Zones,
) -> Slot {
  if rest.has('P') { return slot.lasting(start, property, rest) }
  var end = zones.read(property, rest)
  if end.clock.is_absolute() and not first.clock.is_absolute() {
    if not zones.has_company() { fail lacks_zone(property) }
    end = on_clock_of(first, end, property, zones)
  }

  slot.ending(start, property, end, zones)
}

fn read_rule(property: Property, first: LocalTime) -> Rule {
  given = rule.read(property)
  if first.clock is not :all_day { return given }
  if given.frequency is :secondly | :minutely | :hourly {
    fail property.problem("repeats an all-day event within a day")
  }

  Rule { ..given, hours: [], minutes: [], seconds: [] }  // RFC 5545 says to ignore these.
}

// Returns the properties that give an event more meetings, or fewer.
pub fn dates_of(event: Component) -> List<Property> {
  event.properties.filter(property => property.name is "RRULE" | "RDATE" | "EXDATE")
}

pub spec fn has_no_exrule(event: Component) -> Bool {
  every property in event.properties { property.name != "EXRULE" }
}

pub fn refuse_exrule(event: Component) {
  claim succeeds == has_no_exrule(event)

  if event.all("EXRULE").first() is some(exrule) { fail exrule.problem("isn't supported") }
}
