// Builds small calendars for the tests. An event is written on one line, with spaces between its
// properties.

pub fn calendar(events: [Text]) -> Text {
  body = events.map(event => "BEGIN:VEVENT {event} END:VEVENT ").join("")
  "BEGIN:VCALENDAR {body}END:VCALENDAR ".replace(" ", "\r\n")
}
