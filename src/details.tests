import ./samples

fn event(lines: Str) -> Component { samples.parsed([lines]).children[0] }

const alarm = "BEGIN:VALARM TRIGGER:-PT5M END:VALARM"
const usual = "LOCATION:Oak ATTENDEE;CN=Ann;PARTSTAT=ACCEPTED:a ATTENDEE:b {alarm}"

test "order, quotes, times and bookkeeping don't make details differ" {
  edited = "{alarm} ATTENDEE:b ATTENDEE;PARTSTAT=ACCEPTED;CN=\"Ann\":a LOCATION:Oak SEQUENCE:2"
  expect key(event("{usual} DTSTART:20270101 RRULE:FREQ=DAILY"))
    == key(event("{edited} DTSTART:20270102 RECURRENCE-ID:20270102"))
}

test "a room, a guest, an answer, a reminder or an unknown property does" {
  (from, to) = each(
    ("Oak", "Elm"),
    (" ATTENDEE:b", ""),
    ("ACCEPTED", "DECLINED"),
    ("5M", "9M"),
    ("Oak", "Oak X-A:1"),
  )
  expect key(event(usual)) != key(event(usual.replace(from, to)))
}

test "a rescheduled event keeps its details and loses its exceptions" {
  old_event = event("UID:1 DTSTART:20270101 RRULE:FREQ=DAILY EXDATE:20270102 SEQUENCE:2 {usual}")
  expect canonical(rescheduled(old_event, [Property { name: "UID", value: "2" }]))
    == canonical(event("UID:2 SEQUENCE:2 {usual}"))
}

test "reminders agree in any order, but not if a parameter differs" {
  early = "BEGIN:VALARM ACTION:AUDIO TRIGGER;RELATED=START:-PT1H END:VALARM"
  reordered = "BEGIN:VALARM TRIGGER;RELATED=START:-PT1H ACTION:AUDIO END:VALARM"
  expect key(event("{alarm} {early}")) == key(event("{reordered} {alarm}"))
  expect key(event(early)) != key(event(early.replace("START", "END")))
}

test "it matters which guest gave an answer, and what a parameter is called" {
  expect key(event("ATTENDEE;PARTSTAT=DECLINED:a ATTENDEE:b"))
    != key(event("ATTENDEE:a ATTENDEE;PARTSTAT=DECLINED:b"))
  expect key(event("ATTENDEE;DELEGATED-TO=b:a")) != key(event("ATTENDEE;DELEGATED-FROM=b:a"))
}
