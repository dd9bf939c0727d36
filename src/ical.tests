fn refusal(file: [u8]) -> Text {
  _ = parse(file) catch problem { return "{problem.line}: {problem.message}" }
  "accepted"
}

test "reads folds, quotes, small letters, blank lines and a byte-order mark" {
  calendar = parse(
    "\u{feff}begin:vcalendar\r\nBEGIN:VEVENT\n\nattendee;cn=\"Lee; A:B\";RSVP=TRUE:mail\r\n\tto:l@x\n"
      + "END:VEVENT\nEND:VCALENDAR"
  )
  guest = calendar.children[0].required("ATTENDEE")
  expect guest.value == "mailto:l@x" and guest.line == 4
  expect guest.parameter("CN") == "Lee; A:B" and guest.parameter("ROLE") is none
  expect guest.content() == "ATTENDEE;CN=\"Lee; A:B\";RSVP=TRUE:mailto:l@x"
}

test "a fold may split a character" {
  file = concat(["BEGIN:VCALENDAR\nX:", [0xc3], "\r\n ", [0xa9], "\nEND:VCALENDAR\n"])
  expect parse(file).required("X").value == "é"
}

test "what's written is folded, and reads back the same" (words: Text, repeats: u8) {
  value = words.replace("\n", "").replace("\r", "").repeat(repeats % 40)
  parameters = [parameter("TZID", "(UTC+01:00) Berlin, Rome")]
  text =
    Component { name: "VCALENDAR", properties: [Property { name: "X", parameters, value }] }.text()

  expect text.lines().all(line => line.size <= 75)

  property = parse(text).required("X")
  expect property.value == value and property.parameter("TZID") == "(UTC+01:00) Berlin, Rome"
}

test "a broken file is refused with its line" {
  begin = "BEGIN:VCALENDAR\n"
  expect refusal("") == "1: expected BEGIN:VCALENDAR"
  expect refusal("date,room\n") == "1: expected BEGIN:VCALENDAR"
  expect refusal("{begin}BEGIN:VEVENT\n") == "2: VEVENT has no END"
  expect refusal("{begin}BEGIN:VEVENT\nEND:VCALENDAR") == "3: expected END:VEVENT"
  expect refusal("{begin}END:VCALENDAR\n{begin}") == "3: there's more after END:VCALENDAR"
  expect refusal(concat([begin, "X:", [0xff]])) == "2: the line isn't UTF-8"
  expect refusal(begin + "BEGIN:X\n".repeat(99)) == "33: BEGIN is nested too deeply"
  expect refusal(begin + each("X", ":x", "X;A:b", "X;A=\"b:c"))
    == "2: expected NAME:VALUE or NAME;PARAMETER=VALUE:VALUE"
}

test "an event anywhere but right inside the one calendar is refused" {
  around: List<Text> = ["VCALENDAR", "VEVENT", "VALARM", "VTIMEZONE", "STANDARD", "VTODO", "X-A"]
  var nested = Component { name: "VEVENT" }
  for _ in 0..each(1, 2) {
    nested = Component { name: each(around), children: [nested] }
  }

  expect refusal(Component { name: "VCALENDAR", children: [nested] }.text())
    .contains("can't be inside")
}

test "a spare carriage return is part of a line's end, and is refused anywhere else" {
  file = "BEGIN:VCALENDAR\r\nX;A=\"b\":c\r\n d\r\nEND:VCALENDAR\r\n"
  at = each(0..=file.size)
  damaged = "{file[..at]}\r{file[at..]}"
  if at == file.size or file[at] is '\r' | '\n' {
    expect parse(damaged) == parse(file)
  } else {
    expect parse(damaged) fails Problem { .. }
  }
}
