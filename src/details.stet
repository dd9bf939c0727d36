// A meeting's details are all that its event says apart from when it is: the title, the room, the
// guests and their answers, the reminders, and any property that this program has never heard of.
import ./ical { Component, Property }

// The new calendar has its own versions of these.
fn is_scheduling(name: Str) -> Bool {
  name is "UID" | "DTSTART" | "DTEND" | "DURATION" | "RRULE" | "RDATE" | "EXDATE" | "RECURRENCE-ID"
}

// These say when an event was edited, and are no reason to keep two meetings apart.
fn is_bookkeeping(name: Str) -> Bool {
  name is "DTSTAMP" | "SEQUENCE" | "CREATED" | "LAST-MODIFIED"
}

// Returns an event with the same details, and `scheduling` in place of its own.
pub fn rescheduled(event: Component, scheduling: [Property]) -> Component {
  kept = event.properties.filter(property => not is_scheduling(property.name))
  Component { ..event, properties: scheduling.list() + kept }
}

// Two events have the same key just when their details agree.
pub fn key(event: Component) -> Text {
  properties = event.properties.filter(p => not (is_scheduling(p.name) or is_bookkeeping(p.name)))
  canonical(Component { ..event, properties })
}

// Spells a component in a way that doesn't depend on its order, or on quotes that aren't needed.
pub fn canonical(component: Component) -> Text {
  lines = component.properties.map(property => canonical_line(property))
    + component.children.map(child => canonical(child))
  "BEGIN:{component.name}\n{lines.sorted().join("\n")}\nEND:{component.name}"
}

fn canonical_line(property: Property) -> Text {
  parameters = property.parameters.sorted_by(parameter => parameter.name).map(parameter => {
    is_quoted = parameter.value.count("\"") == 2
      and parameter.value.starts_with("\"")
      and parameter.value.ends_with("\"")
    if not is_quoted { return parameter }
    ical.parameter(parameter.name, parameter.value.trim_prefix("\"").trim_suffix("\""))
  })

  Property { ..property, parameters }.content()
}
