test "reads each form of time" {
  expect parse("19700102") == LocalTime { wall: 86_400, clock: :all_day }
  expect parse("19691231T235959") == LocalTime { wall: -1, clock: :floating }
  expect parse("19700101T010203", "X") == LocalTime { wall: 3723, clock: :zoned("X") }
  expect parse("19700101T010203Z", "X") == LocalTime { wall: 3723, clock: :utc }
}

test "refuses what isn't a time" {
  expect parse(each("", "2027-01-01", "20270229", "20270101T", "20270101T240000", "2027010é"))
    is none
  expect parse(each("20270101 090000", "20270101T090000+01", "20270101T0900")) is none
}

test "a time reads back as it was written" (wall: Wall) {
  clock = each(Clock.floating, Clock.utc, Clock.zoned("Rome: Italy"), Clock.all_day)
  written = LocalTime { wall: if clock is :all_day { day_of(wall) * 86_400 } else { wall }, clock }
  property = written.property("DTSTART")
  expect read(property, property.value) == written
}

test "reads lengths" {
  expect parse_length("P2W") == Length { days: 14 }
  expect parse_length("+P1DT2H30M5S") == Length { days: 1, seconds: 9005 }
  expect parse_length(each("", "P", "PT", "P1DT", "-PT1H", "P1M", "PT1M1H", "PT5", "PTH")) is none
}

test "a length reads back as it was written" (days: u16, seconds: u32) {
  length = Length { days, seconds }
  expect parse_length(length.text()) == length
}
