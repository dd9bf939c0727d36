// Finds the events that belong to one series, by their UIDs.
import codec
import sha256
import ./details
import ./ical { Component }
import ./versions { is_among }

spec fn may_have_uid(event: Component, uid: Str) -> Bool {
  given = event.properties.first_where(property => property.name == "UID") else return true
  given.value.is_blank() or given.value == uid
}

// Makes up a UID for an event that has none.
pub fn by_uid(calendar: Component, dropped: Set<Text> = Set()) -> Map<Text, List<Component>> {
  // No event is left out or put in twice, and one that has a UID is under it.
  claim if succeeds {
    result.values().sum(events => events.size)
      == calendar.children.count(child => child.name == "VEVENT")
  }

  claim if succeeds {
    every event in calendar.children {
      event.name != "VEVENT" or any _, events in result { is_among(event, events) }
    }
  }

  claim if succeeds {
    every uid, events in result {
      every event in events {
        is_among(event, calendar.children) and event.name == "VEVENT" and may_have_uid(event, uid)
      }
    }
  }

  var groups = Map<Text, List<Component>>()
  for event in calendar.children {
    if event.name != "VEVENT" { continue }
    uid = if event.optional("UID") is some(given) and not given.value.is_blank() {
      given.value
    } else {
      codec.hex(sha256.sha256("{event.line}\n{details.canonical(details.without(event, dropped))}"))
    }

    groups.get_or_insert(uid, []).push(event)
  }

  groups
}
