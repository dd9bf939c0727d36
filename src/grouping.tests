import ./samples

test "events are grouped by UID, and each that has none stands alone" {
  groups = by_uid(samples.parsed(["UID:a", "X:1", "UID:b", "UID:a", "X:1"]))
  expect groups.values().map(events => events.size) == [2, 1, 1, 1]
}
