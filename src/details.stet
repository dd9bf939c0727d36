// A meeting's details are all that its event says apart from when it is: the title, the room, the
// guests and their answers, the reminders, and any property that this program has never heard of.
// `dropped` has the names, in capitals, of properties that are neither compared nor written.
import ./ical { Component, Parameter, Property }

// The new calendar has its own versions of these.
fn is_scheduling(name: Str) -> Bool {
  name is "UID" | "DTSTART" | "DTEND" | "DURATION" | "RRULE" | "RDATE" | "EXDATE" | "RECURRENCE-ID"
}

// These say when an event was edited, and are no reason to keep two meetings apart.
fn is_bookkeeping(name: Str) -> Bool {
  name is "DTSTAMP" | "SEQUENCE" | "CREATED" | "LAST-MODIFIED"
}

// A property that `--drop` names, though a meeting can't do without it.
pub data Needed { name: Text }

// Fails if dropping one of these would change which meeting it is, or when, where or with whom.
pub fn refuse_needed(properties: [Property], dropped: Set<Text>) {
  claim succeeds == drops_only_extras(properties, dropped)

  for property in properties {
    name = property.name
    if dropped.has(name) and (is_scheduling(name) or name is "EXRULE" | "LOCATION" | "ATTENDEE") {
      fail Needed { name }
    }
  }
}

// The claims have their own lists of names, so that a slip above can't change them too.
pub spec fn is_copied(property: Property, dropped: Set<Text>) -> Bool {
  not dropped.has(property.name)
    and property.name is not "UID" | "RECURRENCE-ID" | "DTSTART" | "DTEND" | "DURATION" | "RRULE"
      | "RDATE" | "EXDATE"
}

pub spec fn drops_only_extras(properties: [Property], dropped: Set<Text>) -> Bool {
  every property in properties {
    not dropped.has(property.name)
      or property.name is not "LOCATION" | "ATTENDEE" | "UID" | "RECURRENCE-ID" | "DTSTART"
        | "DTEND" | "DURATION" | "RRULE" | "RDATE" | "EXDATE" | "EXRULE"
  }
}

// The names and values of an event's details, such as its room and each of its guests.
pub spec fn stated(event: Component, dropped: Set<Text>) -> [(Text, Text)] {
  event.properties
    .filter(
      p => is_copied(p, dropped)
        and p.name is not "DTSTAMP" | "SEQUENCE" | "CREATED" | "LAST-MODIFIED"
    )
    .map(p => (p.name, p.value))
}

// Returns an event with the same details, and `scheduling` in place of its own.
pub fn rescheduled(
  event: Component,
  scheduling: [Property],
  dropped: Set<Text> = Set(),
) -> Component {
  claim result.name == event.name and identical(result.children, event.children)
  claim result.properties == scheduling + event.properties.filter(p => is_copied(p, dropped))

  kept = event.properties.filter(p => not (is_scheduling(p.name) or dropped.has(p.name)))
  Component { ..event, properties: scheduling.list() + kept }
}

// `properties` has each one's name, value and parameters. `children` are mostly reminders.
pub data DetailsKey { properties: List<(Text, Text, Text)>, children: List<Text> }

// Two events have the same key just when their details agree.
pub fn key(event: Component, dropped: Set<Text> = Set()) -> DetailsKey {
  claim is_permutation(result.properties.map(p => (p.0, p.1)), stated(event, dropped))

  // It goes by nothing but the copied lines and the reminders.
  claim result.properties
    == copied_lines(event, dropped)
      .filter(p => not is_bookkeeping(p.name))
      .map(p => (p.name, p.value, canonical_parameters(p.parameters)))
      .sorted()
  claim result.children == event.children.map(child => canonical(child)).sorted()

  compared = event.properties.filter(
    p => not (is_scheduling(p.name) or is_bookkeeping(p.name) or dropped.has(p.name))
  )
  properties = compared.map(p => (p.name, p.value, canonical_parameters(p.parameters)))
  prove properties.map(p => (p.0, p.1)) == stated(event, dropped)
  prove copied_lines(event, dropped).filter(p => not is_bookkeeping(p.name))
    == compared.map(p => Property { ..p, line: 0 })
  prove compared
      .map(p => Property { ..p, line: 0 })
      .map(p => (p.name, p.value, canonical_parameters(p.parameters)))
    == properties
  DetailsKey {
    properties: properties.sorted(),
    children: event.children.map(child => canonical(child)).sorted(),
  }
}

// Events with the same key have the same room, the same guests, and so on.
pub proof fn same_key_same_details(a: Component, b: Component, dropped: Set<Text>) {
  claim if key(a, dropped) == key(b, dropped) {
    is_permutation(stated(a, dropped), stated(b, dropped))
  }
}

// What the copied lines say, wherever they are in the file.
spec fn copied_lines(event: Component, dropped: Set<Text>) -> [Property] {
  event.properties.filter(p => is_copied(p, dropped)).map(p => Property { ..p, line: 0 })
}

// Events that differ only in their times and in what's dropped have the same key.
pub proof fn dropped_makes_no_difference(a: Component, b: Component, dropped: Set<Text>) {
  require identical(a.children, b.children)
  require copied_lines(a, dropped) == copied_lines(b, dropped)
  claim key(a, dropped) == key(b, dropped)
}

// Returns the event as if it had never had the dropped properties.
pub fn without(event: Component, dropped: Set<Text>) -> Component {
  Component { ..event, properties: event.properties.filter(p => not dropped.has(p.name)) }
}

// Spells a component in a way that doesn't depend on its order, or on quotes that aren't needed.
pub fn canonical(component: Component) -> Text {
  lines = component.properties.map(property => canonical_line(property))
    + component.children.map(child => canonical(child))
  "BEGIN:{component.name}\n{lines.sorted().join("\n")}\nEND:{component.name}"
}

pub fn canonical_line(property: Property) -> Text {
  "{property.name}{canonical_parameters(property.parameters)}:{property.value}"
}

fn canonical_parameters(written: [Parameter]) -> Text {
  parameters = written.sorted_by(parameter => parameter.name).map(parameter => {
    is_quoted = parameter.value.count("\"") == 2
      and parameter.value.starts_with("\"")
      and parameter.value.ends_with("\"")
    if not is_quoted { return parameter }
    ical.parameter(parameter.name, parameter.value.trim_prefix("\"").trim_suffix("\""))
  })

  parameters.map(parameter => ";{parameter.name}={parameter.value}").join("")
}
