// Builds small calendars for the tests. An event is written on one line, with spaces between its
// properties.

pub fn calendar(events: [Text], heading: [Text] = []) -> Text {
  top = heading.map(line => "{line} ").join("")
  body = events.map(event => "BEGIN:VEVENT {event} END:VEVENT ").join("")
  "BEGIN:VCALENDAR {top}{body}END:VCALENDAR ".replace(" ", "\r\n")
}
