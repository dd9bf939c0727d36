fn parsed(text: Str) -> Rule { read(Property { name: "RRULE", value: text }) }

fn refusal(text: Str) -> Text {
  _ = parsed(text) catch problem { return problem.message }
  "accepted"
}

test "reads the parts in any order and case" {
  expect parsed("byday=-1fr,MO;FREQ=MONTHLY;INTERVAL=2;COUNT=5;WKST=SU;BYHOUR=14,9,9;") == Rule {
    frequency: :monthly,
    interval: 2,
    count: 5,
    week_start: 7,
    weekdays: [NthWeekday { nth: -1, weekday: 5 }, NthWeekday { nth: 0, weekday: 1 }],
    hours: [9, 14],
  }
}

test "refuses a part that's out of range or unknown" {
  part = each(
    "INTERVAL=0",
    "COUNT=0",
    "COUNT",
    "UNTIL=SOON",
    "BYMONTH=13",
    "BYMONTHDAY=0",
    "BYDAY=0MO",
    "BYDAY=",
    "BYDAY=54FR",
    "BYHOUR=24",
    "BYSETPOS=1,",
    "RSCALE=HEBREW",
  )
  expect refusal("FREQ=YEARLY;{part}")
    == "RRULE has \"{part}\", which isn't valid or isn't supported"
}

test "refuses parts that don't fit together" {
  expect refusal("COUNT=2") == "RRULE has no FREQ"
  expect refusal("FREQ=DAILY;FREQ=WEEKLY") == "RRULE has FREQ twice"
  expect refusal("FREQ=DAILY;BYWEEKNO=2") == "RRULE has BYWEEKNO, but isn't yearly"
  expect refusal("FREQ=WEEKLY;BYDAY=1MO") == "RRULE numbers a weekday, but isn't monthly or yearly"
}
