// These tests run the real main on a simulated machine.
import server/scenarios { CommandResult, check_all_or_nothing, read_file, run_command, write_file }
import ./samples
import ./times

const team: Str = embed "../test/team.ics"
const converted: Str = embed "../test/team-plain.ics"
const team_report: Str = embed "../test/team-report.txt"
const command = "team.ics --until 2027-04-30"

fn with_tool(scene: fn()) {
  scenarios.run(main, autostart: false, files: [("team.ics", team)], scene)
}

fn refused(exit_code: u8, message: Str) -> CommandResult {
  CommandResult { exit_code, stderr: "plaincal: {message}\n" }
}

// An hour from 10:00 UTC, or a whole day, which repeats weekly if `count` is over 1. The day is in
// 2027, as in 0118.
fn event(
  uid: Str,
  day: Str,
  count: Int = 1,
  title: Str = "Sync",
  is_all_day: Bool = false,
) -> Text {
  when = if is_all_day {
    next_day = times.date_digits(samples.wall_of("2027{day}") + times.day_seconds)
    "DTSTART;VALUE=DATE:2027{day} DTEND;VALUE=DATE:{next_day}"
  } else {
    "DTSTART:2027{day}T100000Z DTEND:2027{day}T110000Z"
  }

  rule = if count > 1 { " RRULE:FREQ=WEEKLY;COUNT={count}" } else { "" }
  "UID:{uid} {when}{rule} SUMMARY:{title}"
}

fn duties(uid: Str, day: Str, count: Int = 1) -> Text {
  event(uid, day, count, "Duty", is_all_day: true)
}

// Makes `replacement` an edit of the meeting at 10:00 UTC on `day`.
fn edit_of(day: Str, replacement: Str, is_onward: Bool = false) -> Text {
  range = if is_onward { ";RANGE=THISANDFUTURE" } else { "" }
  "RECURRENCE-ID{range}:2027{day}T100000Z {replacement}"
}

// With no `heading`, the first event begins on line 3.
fn run_on(
  events: [Text],
  options: Str = "",
  until: Str = "2027-12-31",
  heading: [Text] = [],
) -> CommandResult {
  write_file("old.ics", samples.calendar(events, ["VERSION:2.0"] + heading))
  run_command("old.ics --until {until} {options}")
}

fn new_calendar(entries: [Text], heading: [Text] = []) -> Text {
  samples.calendar(entries, ["VERSION:2.0", "PRODID:-//plaincal//EN"] + heading)
}

fn expect_converted(done: CommandResult, entries: [Text], in_report: Str, heading: [Text] = []) {
  expect done.exit_code == 0
  expect done.stdout == new_calendar(entries, heading)
  expect done.stderr.contains(in_report)
}

// Checks a stage's whole calendar and its whole report.
fn expect_stage(events: [Text], from: Str, until: Str, entries: [Text], whole_report: Str) {
  expect run_on(events, "--from {from}", until)
    == CommandResult { stdout: new_calendar(entries), stderr: "{whole_report}\n" }
}

// Files and exit codes

test "the new calendar and the report are printed or saved" with scenarios {
  with_tool(() => {
    expect run_command(command) == CommandResult { stdout: converted, stderr: team_report }
    expect run_command("{command} -o new.ics -r report") == CommandResult {}
    expect read_file("new.ics") == converted
    expect read_file("report") == team_report
  })
}

test "a calendar that's refused leaves the output alone" with scenarios {
  with_tool(() => {
    write_file("bad.ics", samples.calendar(["DTSTART:20270101", "DTSTART:20270230"]))
    write_file("new.ics", "earlier")
    expect run_command("bad.ics -u 2027-04-30 -o new.ics")
      == refused(1, "line 6: DTSTART has \"20270230\", which isn't a date or a time")
    expect read_file("new.ics") == "earlier"
  })
}

test "the old calendar is never overwritten" with scenarios {
  with_tool(() => {
    expect run_command("{command} -o ./team.ics") == refused(2, "--out is the old calendar")
    expect run_command("{command} -r team.ics") == refused(2, "--report is the old calendar")
    expect read_file("team.ics") == team
  })
}

test "the report never overwrites the new calendar" with scenarios {
  with_tool(() => {
    expect run_command("{command} -o new -r ./new") == refused(2, "--report is the new calendar")
    expect read_file("new") == converted
  })
}

test "a wrong command line or a missing file exits with 2" with scenarios {
  with_tool(() => {
    expect run_command("x -u 2027-04-30") == refused(2, "\"x\": no such file or folder")
    expect run_command("team.ics").exit_code == 2
    expect run_command("team.ics --until 2027-02-30").exit_code == 2
    expect run_command("{command} --max-interval 0").exit_code == 2
  })
}

test "whatever fails, the new calendar is whole or absent" with scenarios {
  with_tool(() => {
    write_file("small.ics", samples.calendar(["DTSTART:20270101 RRULE:FREQ=MONTHLY"]))
    check_all_or_nothing("small.ics -u 2027-04-30 -o new.ics")
  })
}

test "a proposal, or a calendar of another scale, isn't turned into meetings" with scenarios {
  with_tool(() => {
    for line in ["METHOD:COUNTER", "CALSCALE:HEBREW"] {
      done = run_on([event("s", "0104", 4)], heading: [line])
      expect done.exit_code == 1 and done.stdout == "" and done.stderr.contains("line 3")
    }
  })
}

// Longer intervals

test "a longer interval can be allowed" with scenarios {
  with_tool(() => {
    expect run_command("{command} --max-interval 4").stdout.contains("INTERVAL=4;COUNT=3")
  })
}

test "last Fridays become runs of every four weeks, which a five-week gap ends" with scenarios {
  with_tool(() => {
    january = "DTSTART;TZID=Europe/Berlin:20270129T160000 DTEND;TZID=Europe/Berlin:20270129T170000"
    april = "DTSTART;TZID=Europe/Berlin:20270430T160000 DTEND;TZID=Europe/Berlin:20270430T170000"
    fridays = "UID:f {january} RRULE:FREQ=MONTHLY;BYDAY=-1FR SUMMARY:Demos"
    rest = "RRULE:FREQ=WEEKLY;INTERVAL=4;COUNT=3 SUMMARY:Demos"
    expect_converted(
      run_on([fridays], "--max-interval 4", until: "2027-06-30"),
      ["UID:f {january} {rest}", "UID:f-2 {april} {rest}"],
      """
        Demos (UID f): broken up, cut short
          Fri 2027-01-29 16:00, every 4 weeks, 3 times (UID f)
          Fri 2027-04-30 16:00, every 4 weeks, 3 times (UID f-2)

        """,
    )
  })
}

// Edits

// Half an hour from 09:00 on a day of March, in the zone that Outlook has for New York.
fn eastern_times(day: Str) -> Text {
  at = "TZID=Eastern~Standard~Time:202703{day}"
  "DTSTART;{at}T090000 DTEND;{at}T093000"
}

test "exceptions in UTC find their meetings in the calendar's own zone, as its clocks change"
    with scenarios {
  with_tool(() => {
    zone: List<Text> = [
      "BEGIN:VTIMEZONE TZID:Eastern~Standard~Time",
      "BEGIN:STANDARD DTSTART:16010101T020000 TZOFFSETFROM:-0400 TZOFFSETTO:-0500",
      "RRULE:FREQ=YEARLY;BYDAY=1SU;BYMONTH=11 END:STANDARD",
      "BEGIN:DAYLIGHT DTSTART:16010101T020000 TZOFFSETFROM:-0500 TZOFFSETTO:-0400",
      "RRULE:FREQ=YEARLY;BYDAY=2SU;BYMONTH=3 END:DAYLIGHT",
      "END:VTIMEZONE",
    ]
    ann = "ATTENDEE;CN=Ann:mailto:ann@example.com"
    events: List<Text> = [
      "UID:s {eastern_times("08")} RRULE:FREQ=WEEKLY;BYDAY=MO,WE;COUNT=6"
        + " EXDATE:20270322T130000Z LOCATION:Oak {ann}",
      "UID:s RECURRENCE-ID:20270310T140000Z DTSTART:20270310T140000Z DTEND:20270310T143000Z"
        + " LOCATION:Elm {ann}",
    ]
    expect_converted(
      run_on(events, heading: zone),
      [
        "UID:s {eastern_times("08")} RRULE:FREQ=WEEKLY;COUNT=2 LOCATION:Oak {ann}",
        "UID:s-2 {eastern_times("10")} LOCATION:Elm {ann}",
        "UID:s-3 {eastern_times("17")} RRULE:FREQ=WEEKLY;COUNT=2 LOCATION:Oak {ann}",
      ],
      "5 meetings, in 2 weekly series and 1 single event.",
      zone,
    )
  })
}

test "a this and future edit moves the later meetings, apart from one with its own edit"
    with scenarios {
  with_tool(() => {
    events: List<Text> = [
      "UID:s DTSTART:20270104T100000Z RRULE:FREQ=WEEKLY;COUNT=6 LOCATION:Oak",
      edit_of("0118", "UID:s DTSTART:20270119T140000Z LOCATION:Elm", is_onward: true),
      edit_of("0201", "UID:s DTSTART:20270201T100000Z LOCATION:Ash"),
    ]
    expect_converted(
      run_on(events),
      [
        "UID:s DTSTART:20270104T100000Z RRULE:FREQ=WEEKLY;COUNT=2 LOCATION:Oak",
        "UID:s-2 DTSTART:20270119T140000Z RRULE:FREQ=WEEKLY;COUNT=2 LOCATION:Elm",
        "UID:s-3 DTSTART:20270201T100000Z LOCATION:Ash",
        "UID:s-4 DTSTART:20270209T140000Z LOCATION:Elm",
      ],
      "6 meetings, in 2 weekly series and 2 single events.",
    )
  })
}

test "a this and future edit that matches no meeting can't move the later ones" with scenarios {
  with_tool(() => {
    events: List<Text> = [
      "UID:s DTSTART:20270104T100000Z RRULE:FREQ=WEEKLY;COUNT=5",
      "UID:s RECURRENCE-ID;RANGE=THISANDFUTURE:20270118T000000Z DTSTART:20270118T100000Z LOCATION:B",
    ]
    expect run_on(events)
      == refused(1, "line 8: this edit matches no meeting of its series, but would move later ones")
  })
}

// Versions

test "a later DTSTAMP cancels an event, and a higher SEQUENCE brings one back" with scenarios {
  with_tool(() => {
    audit = "UID:a DTSTART:20270301T150000Z SUMMARY:Audit"
    board = "UID:b DTSTART:20270302T160000Z SUMMARY:Board SEQUENCE:10"
    events: List<Text> = [
      "{audit} DTSTAMP:20270105T120000Z",
      "{audit} DTSTAMP:20270105T140000Z STATUS:CANCELLED",
      "UID:b DTSTART:20270302T150000Z SUMMARY:Board SEQUENCE:9 DTSTAMP:20270106T120000Z STATUS:CANCELLED",
      board,
    ]
    expect_converted(run_on(events), [board], """
      Audit (UID a): canceled
        The event on line 3 has a newer version, and was left out.

      Board (UID b): kept whole
        Tue 2027-03-02 16:00 UTC, once (UID b)
        The event on line 16 has a newer version, and was left out.

      """)
  })
}

test "a cancellation doesn't lose by a DTSTAMP that's in a zone, or missing" with scenarios {
  with_tool(() => {
    message = "this event has the same UID as the one on line"
    once = "UID:s DTSTART:20270301T150000Z"
    expect run_on([
      "{once} DTSTAMP:20270105T120000Z",
      "{once} STATUS:CANCELLED DTSTAMP;TZID=America/New_York:20270105T090000",
    ]) == refused(1, "line 8: {message} 3, and neither is newer")

    second = "UID:s RECURRENCE-ID:20270111T100000Z"
    events: List<Text> = [
      "UID:s DTSTART:20270104T100000Z RRULE:FREQ=WEEKLY;COUNT=4",
      "{second} DTSTART:20270111T110000Z DTSTAMP:20270101T000000Z",
      "{second} STATUS:CANCELLED",
    ]
    expect run_on(events, "--drop DTSTAMP")
      == refused(1, "line 14: {message} 8, and neither is newer")
  })
}

test "versions that differ only in stamps that can't be compared are refused, unless those are dropped"
    with scenarios {
  with_tool(() => {
    audit = "UID:s DTSTART:20270301T150000Z SUMMARY:Audit"
    events: List<Text> = [audit, "{audit} DTSTAMP:20270105T120000Z"]
    expect run_on(events) == refused(
      1,
      "line 3: this event has the same UID as the one on line 8, and neither is newer",
    )
    expect_converted(
      run_on(events, "--drop DTSTAMP"),
      [audit],
      "The event on line 3 has a newer version, and was left out.",
    )
  })
}

// Notes

test "an EXDATE that misses its meeting is reported, and the meeting stays" with scenarios {
  with_tool(() => {
    expect_converted(
      run_on(["{event("s", "0104", 4)} EXDATE:20270111T090000Z"]),
      [event("s", "0104", 4)],
      "The cancellation of Mon 2027-01-11 on line 9 matches no meeting of this series.",
    )
  })
}

test "a cancellation of this and future meetings that misses the first is reported" with scenarios {
  with_tool(() => {
    id = "RECURRENCE-ID;RANGE=THISANDFUTURE:20270118T110000Z"
    expect_converted(
      run_on([event("s", "0104", 4), "UID:s {id} DTSTART:20270118T110000Z STATUS:CANCELLED"]),
      [event("s", "0104", 3)],
      "The cancellation of Mon 2027-01-18 on line 10 matches no meeting of this series.",
    )
  })
}

test "an EXDATE on an edit of one meeting is reported, and still ignored" with scenarios {
  with_tool(() => {
    edited = "{edit_of("0111", event("s", "0111"))} LOCATION:Elm"
    expect_converted(
      run_on([event("s", "0104", 4), "{edited} EXDATE:20270118T100000Z"]),
      [event("s", "0104"), "{event("s-2", "0111")} LOCATION:Elm", event("s-3", "0118", 2)],
      "The EXDATE on line 17 is on an edit of one meeting, and was ignored.",
    )
  })
}

test "a moved meeting that's canceled is left out, and reported" with scenarios {
  with_tool(() => {
    events: List<Text> = [
      "UID:s DTSTART:20270104T100000Z RRULE:FREQ=WEEKLY;COUNT=4 EXDATE:20270111T100000Z",
      "UID:s RECURRENCE-ID:20270111T100000Z DTSTART:20270112T100000Z SEQUENCE:2",
    ]
    expect_converted(
      run_on(events),
      [
        "UID:s DTSTART:20270104T100000Z",
        "UID:s-2 DTSTART:20270118T100000Z RRULE:FREQ=WEEKLY;COUNT=2",
      ],
      "The event on line 9 edits a canceled meeting, so that meeting was left out.",
    )
  })
}

test "the notes on stray edits come before those on cancellations, and a to-do's is last"
    with scenarios {
  with_tool(() => {
    weekly = "UID:s DTSTART:20270104T100000Z RRULE:FREQ=WEEKLY"
    events: List<Text> = [
      "{weekly};COUNT=3 EXDATE:20270105T100000Z,20270118T100000Z",
      edit_of("0118", "UID:s DTSTART:20270119T100000Z"),
      edit_of("0106", "UID:s DTSTART:20270106T100000Z"),
      edit_of("0125", "UID:s DTSTART:20270125T110000Z"),
    ]
    to_do = "BEGIN:VTODO\r\nSUMMARY:Book rooms\r\nEND:VTODO\r\n"
    before_end = samples.calendar(events, ["VERSION:2.0"]).trim_suffix("END:VCALENDAR\r\n")
    write_file("old.ics", "{before_end}{to_do}END:VCALENDAR\r\n")
    expect_converted(
      run_command("old.ics --until 2027-12-31"),
      ["{weekly};COUNT=2", "UID:s-2 DTSTART:20270106T100000Z"],
      """
          The event on line 14 replaces no meeting of this series, so it counts as an extra one.
          The event on line 19 replaces a meeting after this series ended, and was left out.
          The cancellation of Tue 2027-01-05 on line 7 matches no meeting of this series.
          The event on line 9 edits a canceled meeting, so that meeting was left out.

        The VTODO on line 24 isn't an event, and was left out.

        """,
    )
  })
}

// Series with no zone, and --zone

const duty = "UID:d DTSTART;VALUE=DATE:20270104 RRULE:FREQ=WEEKLY"

test "an unknown --zone exits with 2 and writes nothing, even if it isn't needed" with scenarios {
  with_tool(() => {
    expect run_command("{command} --zone Mars -o new.ics -r report")
      == refused(2, "--zone \"Mars\" is neither a VTIMEZONE of the calendar nor an IANA zone")
    expect read_file("new.ics") is none and read_file("report") is none
  })
}

test "--zone reads an exception in UTC, and leaves a time that's clear alone" with scenarios {
  with_tool(() => {
    floating = "UID:s DTSTART:20270315T100000 DTEND:20270315T110000 RRULE:FREQ=WEEKLY"
    events: List<Text> = [
      "{duty};UNTIL=20270117T235959Z SUMMARY:Duty",
      "{floating};COUNT=4 SUMMARY:Sync EXDATE:20270329T080000Z",
    ]
    expect_converted(
      run_on(events, "--zone Europe/Berlin"),
      [
        duties("d", "0104", 2),
        "{floating};COUNT=2 SUMMARY:Sync",
        "UID:s-2 DTSTART:20270405T100000 DTEND:20270405T110000 SUMMARY:Sync",
      ],
      "5 meetings",
    )
  })
}

test "a TZID on an all-day series' exception needs --zone, unless it's at midnight" with scenarios {
  with_tool(() => {
    daily = "UID:d DTSTART;VALUE=DATE:20270109 RRULE:FREQ=DAILY;COUNT=4 SUMMARY:Duty"
    unclear = "{daily} EXDATE;TZID=UTC:20270110T230000"
    expect run_on([unclear])
      == refused(1, "line 8: EXDATE has a time zone, but its series has none. Give one with --zone")

    clear = "{duties("m", "0104", 3)} EXDATE;TZID=Asia/Tokyo:20270118T000000"
    expect_converted(
      run_on([unclear, clear], "--zone Europe/Berlin"),
      [duties("d", "0109"), duties("d-2", "0110"), duties("d-3", "0112"), duties("m", "0104", 2)],
      "5 meetings, in 1 weekly series and 3 single events.",
    )
  })
}

test "with no main event, a TZID on one RECURRENCE-ID puts the series in that zone" with scenarios {
  with_tool(() => {
    events: List<Text> = [
      "UID:d RECURRENCE-ID;VALUE=DATE:20270110 DTSTART;VALUE=DATE:20270110",
      "UID:d RECURRENCE-ID;VALUE=DATE:20270111 DTSTART;VALUE=DATE:20270111",
      "UID:d RECURRENCE-ID;TZID=UTC:20270110T230000 STATUS:CANCELLED SEQUENCE:1",
    ]
    expect_converted(
      run_on(events, "--zone Europe/Berlin"),
      ["UID:d DTSTART;VALUE=DATE:20270111 DTEND;VALUE=DATE:20270112"],
      "1 meeting, in 0 weekly series and 1 single event.",
    )
  })
}

test "an UNTIL that's midnight in Berlin is refused, or read in --zone" with scenarios {
  with_tool(() => {
    main_event = "{duty};UNTIL=20270117T230000Z SUMMARY:Duty"
    done = run_on([main_event])
    expect done.exit_code == 1 and done.stdout == "" and done.stderr.contains("--zone")

    expect_converted(
      run_on([main_event], "--zone Europe/Berlin"),
      [duties("d", "0104", 3)],
      "3 meetings",
    )
    expect_converted(
      run_on([main_event], "--zone America/New_York"),
      [duties("d", "0104", 2)],
      "2 meetings",
    )
    expect_converted(
      run_on(["{main_event} EXDATE:20270110T230000Z"], "--zone Europe/Berlin"),
      [duties("d", "0104"), duties("d-2", "0118")],
      "broken up",
    )
  })
}

test "an UNTIL that's no zone's midnight is refused, or read in --zone" with scenarios {
  with_tool(() => {
    (in_new_york, in_berlin) =
      ("{duty};UNTIL=20270118T045900Z SUMMARY:Duty", "{duty};UNTIL=20270117T233059Z SUMMARY:Duty")
    for event in [in_new_york, in_berlin] {
      expect run_on([event]) == refused(
        1,
        "line 3: this series has no time zone, so its UNTIL in UTC doesn't say if it meets on"
          + " 2027-01-18. Give one with --zone",
      )
    }

    at_midnight = "{duties("m", "0104")} RRULE:FREQ=WEEKLY;UNTIL=20270118T050000Z"
    expect_converted(
      run_on([in_new_york, at_midnight], "--zone America/New_York"),
      [duties("d", "0104", 2), duties("m", "0104", 3)],
      "5 meetings, in 2 weekly series and 0 single events.",
    )
    expect_converted(
      run_on([in_berlin], "--zone Europe/Berlin"),
      [duties("d", "0104", 3)],
      "3 meetings",
    )
  })
}

// Stages

test "a --from that's bad or after the end date exits with 2, and writes nothing" with scenarios {
  with_tool(() => {
    for day in ["2027-05-01", "2027-02-30", "20270118", "soon"] {
      done = run_command("{command} --from {day} -o new.ics -r report")
      expect done.exit_code == 2 and done.stdout == "" and done.stderr.lines()[0].contains("--from")
      expect read_file("new.ics") is none and read_file("report") is none
    }
  })
}

test "a stage may be one day long" with scenarios {
  with_tool(() => {
    expect run_command("{command} --from 2027-04-30").stderr.contains("has 0 meetings")
    expect run_command("team.ics --from 2027-01-04 -u 2027-01-04").stderr.contains("has 1 meeting,")
  })
}

test "a stage leaves out what's over, and only renames what began earlier" with scenarios {
  with_tool(() => {
    kickoff = event("past", "0105", 2, "Kickoff")
    course = event("w", "0120", 3, "Course")
    events: List<Text> = [kickoff, "{event("s", "0104", 6)} EXDATE:20270111T100000Z", course]
    expect_stage(events, "2027-01-18", "2027-12-31", [event("s-20270118", "0118", 4), course], """
      The new calendar has 7 meetings, in 2 weekly series and 0 single events.
      Series broken up: 0. Cut short after 2027-12-31: 0.
      Left out before 2027-01-18: 3 meetings.

      Sync (UID s): began earlier
        Mon 2027-01-18 10:00 UTC, weekly, 4 times (UID s-20270118)
      """)
  })
}

test "the next stage takes up what the first one left out" with scenarios {
  with_tool(() => {
    audit = "UID:o DTSTART:20270210T140000Z DTEND:20270210T150000Z SUMMARY:Audit"
    events: List<Text> = ["{event("s", "0104")} RRULE:FREQ=WEEKLY EXDATE:20270201T100000Z", audit]
    expect_stage(events, "2027-01-04", "2027-01-31", [event("s-20270104", "0104", 4)], """
      The new calendar has 4 meetings, in 1 weekly series and 0 single events.
      Series broken up: 0. Cut short after 2027-01-31: 2.
      Left out before 2027-01-04: 0 meetings.

      Sync (UID s): cut short
        Mon 2027-01-04 10:00 UTC, weekly, 4 times (UID s-20270104)
        It next meets on Mon 2027-02-08.

      Audit (UID o): cut short, with no meeting in this stage
        It next meets on Wed 2027-02-10.
      """)

    in_february = event("s-20270208", "0208", 3)
    expect_stage(events, "2027-02-01", "2027-02-22", [in_february, audit], """
      The new calendar has 4 meetings, in 1 weekly series and 1 single event.
      Series broken up: 0. Cut short after 2027-02-22: 1.
      Left out before 2027-02-01: 4 meetings.

      Sync (UID s): began earlier, cut short
        Mon 2027-02-08 10:00 UTC, weekly, 3 times (UID s-20270208)
        It next meets on Mon 2027-03-01.
      """)
  })
}

test "a stage goes by where meetings were moved to, and follows an earlier edit" with scenarios {
  with_tool(() => {
    events: List<Text> = [
      "{event("s", "0104")} RRULE:FREQ=WEEKLY LOCATION:Oak",
      "{edit_of("0104", event("s", "0120"))} LOCATION:Oak",
      "{edit_of("0111", event("s", "0111"), is_onward: true)} LOCATION:Elm",
      "{edit_of("0118", event("s", "0115"))} LOCATION:Elm",
      "{edit_of("0301", event("s", "0211"))} LOCATION:Elm",
    ]
    entries: List<Text> = [
      "{event("s-20270120", "0120")} LOCATION:Oak",
      "{event("s-20270125", "0125", 3)} LOCATION:Elm",
    ]
    expect_stage(events, "2027-01-18", "2027-02-08", entries, """
      The new calendar has 4 meetings, in 1 weekly series and 1 single event.
      Series broken up: 1. Cut short after 2027-02-08: 1.
      Left out before 2027-01-18: 2 meetings.

      Sync (UID s): began earlier, broken up, cut short
        Wed 2027-01-20 10:00 UTC, once (UID s-20270120)
        Mon 2027-01-25 10:00 UTC, weekly, 3 times (UID s-20270125)
        It next meets on Thu 2027-02-11.
      """)
  })
}

test "leave that spans the changeover is pointed out" with scenarios {
  with_tool(() => {
    (la, sydney) = ("TZID=America/Los_Angeles", "TZID=Australia/Sydney")
    early = "UID:syd DTSTART;{sydney}:20270118T003000 DTEND;{sydney}:20270118T013000 SUMMARY:Early"
    events: List<Text> = [
      "UID:la DTSTART;{la}:20270117T230000 DTEND;{la}:20270118T000000 SUMMARY:Late",
      "UID:trip DTSTART;VALUE=DATE:20270115 DTEND;VALUE=DATE:20270118 SUMMARY:Trip",
      "UID:leave DTSTART;VALUE=DATE:20270115 DTEND;VALUE=DATE:20270119 SUMMARY:Leave",
      early,
    ]
    expect_stage(events, "2027-01-18", "2027-01-18", [early], """
      The new calendar has 1 meeting, in 0 weekly series and 1 single event.
      Series broken up: 0. Cut short after 2027-01-18: 0.
      Left out before 2027-01-18: 3 meetings.

      Leave (UID leave): ended earlier
        The meeting of Fri 2027-01-15 is still under way on 2027-01-18, and was left out.
      """)
  })
}

test "a stage's UIDs tell apart two entries on one day, and avoid an old one" with scenarios {
  with_tool(() => {
    (nine, three) = (
      "DTSTART:20270118T090000Z DTEND:20270118T100000Z",
      "DTSTART:20270118T150000Z DTEND:20270118T160000Z",
    )
    events: List<Text> = [
      "UID:s {nine} RRULE:FREQ=WEEKLY;BYHOUR=9,15;COUNT=4 RDATE:20270120T090000Z SUMMARY:Sync",
      event("s-20270120", "0106", title: "Audit"),
    ]
    entries: List<Text> = [
      "UID:s-20270118 {nine} RRULE:FREQ=WEEKLY;COUNT=2 SUMMARY:Sync",
      "UID:s-20270118-2 {three} RRULE:FREQ=WEEKLY;COUNT=2 SUMMARY:Sync",
      "UID:s-20270120-new DTSTART:20270120T090000Z DTEND:20270120T100000Z SUMMARY:Sync",
    ]
    expect_stage(events, "2027-01-18", "2027-12-31", entries, """
      The new calendar has 5 meetings, in 2 weekly series and 1 single event.
      Series broken up: 1. Cut short after 2027-12-31: 0.
      Left out before 2027-01-18: 1 meeting.

      Sync (UID s): broken up
        Mon 2027-01-18 09:00 UTC, weekly, 2 times (UID s-20270118)
        Mon 2027-01-18 15:00 UTC, weekly, 2 times (UID s-20270118-2)
        Wed 2027-01-20 09:00 UTC, once (UID s-20270120-new)
      """)
  })
}

test "a stage with no meetings still reports its missed cancellations" with scenarios {
  with_tool(() => {
    events: List<Text> = [
      "UID:s DTSTART:20270104T100000Z DTEND:20270104T110000Z RRULE:FREQ=WEEKLY;COUNT=2"
        + " EXDATE:20270111T090000Z,20270118T100000Z SUMMARY:Sync",
      "UID:m DTSTART:20270105T100000Z DTEND:20270105T110000Z RRULE:FREQ=MONTHLY;BYDAY=1TU"
        + " EXDATE:20270119T100000Z SUMMARY:Board",
    ]
    expect_stage(events, "2027-01-18", "2027-01-31", [], """
      The new calendar has 0 meetings, in 0 weekly series and 0 single events.
      Series broken up: 0. Cut short after 2027-01-31: 1.
      Left out before 2027-01-18: 3 meetings.

      Sync (UID s): ended earlier
        The cancellation of Mon 2027-01-18 on line 8 matches no meeting of this series.

      Board (UID m): began earlier, cut short, with no meeting in this stage
        It next meets on Tue 2027-02-02.
        The cancellation of Tue 2027-01-19 on line 16 matches no meeting of this series.
      """)
  })
}

// Dropped properties

test "--drop joins up a series that one property split, with or without --from" with scenarios {
  with_tool(() => {
    name = "X-MICROSOFT-CDO-INSTTYPE"
    events: List<Text> = [
      "{event("s", "0104", 4)} {name}:1",
      "{edit_of("0111", event("s", "0111"))} {name}:3",
    ]
    expect run_on(events).stderr.contains("Series broken up: 1.")
    expect_converted(
      run_on(events, "--drop {name}"),
      [event("s", "0104", 4)],
      "4 meetings, in 1 weekly series and 0 single events.",
    )
    expect_converted(
      run_on(events, "--from 2027-01-01 --drop {name}"),
      [event("s", "0104", 4)],
      "Left out before 2027-01-01: 0 meetings.",
    )
  })
}

test "--drop takes several names in any case, even one that's absent or repeated" with scenarios {
  with_tool(() => {
    events: List<Text> = [
      event("s", "0104", 4),
      "{edit_of("0111", event("s", "0111"))} STATUS:CONFIRMED",
      "{edit_of("0118", event("s", "0118"))} CATEGORIES;LANGUAGE=en:Blue categories:Red",
    ]
    expect_converted(
      run_on(events, "--drop status --drop Categories --drop CATEGORIES --drop X-ABSENT"),
      [event("s", "0104", 4)],
      "Series broken up: 0.",
    )
  })
}

test "--drop takes a whole name, and another difference still splits a series" with scenarios {
  with_tool(() => {
    (oak, elm) = ("X-TAG-COLOR:blue LOCATION:Oak", "X-TAG-COLOR:blue LOCATION:Elm")
    events: List<Text> = [
      "{event("s", "0104", 4)} X-TAG:1 {oak}",
      "{edit_of("0111", event("s", "0111"))} X-TAG:2 {oak}",
      "{edit_of("0125", event("s", "0125"))} X-TAG:3 {elm}",
    ]
    expect_converted(
      run_on(events, "--drop X-TAG"),
      ["{event("s", "0104", 3)} {oak}", "{event("s-2", "0125")} {elm}"],
      "Sync (UID s): broken up",
    )
  })
}

test "--drop applies to an appointment, and not to its reminder or the heading" with scenarios {
  with_tool(() => {
    visit = event("o", "0105", title: "Visit")
    alarm = "BEGIN:VALARM ACTION:DISPLAY DESCRIPTION:Soon TRIGGER:-PT5M END:VALARM"
    heading: List<Text> = ["DESCRIPTION:Our~team"]
    expect_converted(
      run_on(["{visit} DESCRIPTION:Agenda {alarm}"], "--drop DESCRIPTION", heading: heading),
      ["{visit} {alarm}"],
      "1 meeting, in 0 weekly series and 1 single event.",
      heading,
    )
  })
}

test "the report keeps a title that's dropped" with scenarios {
  with_tool(() => {
    events: List<Text> = [
      "{event("s", "0104")} RRULE:FREQ=WEEKLY LOCATION:Oak",
      "{edit_of("0118", event("s", "0118", title: "Sync~with~cake"))} LOCATION:Oak",
    ]
    untitled = "UID:s-20270111 DTSTART:20270111T100000Z DTEND:20270111T110000Z"
    expect_converted(
      run_on(events, "--from 2027-01-11 --drop SUMMARY", until: "2027-01-31"),
      ["{untitled} RRULE:FREQ=WEEKLY;COUNT=3 LOCATION:Oak"],
      "Sync (UID s): began earlier, cut short",
    )
  })
}

test "a --drop that can't be used exits with 2, and writes nothing" with scenarios {
  with_tool(() => {
    for name in ["X-MICROSOFT-*", "''", "'A B'", "A,B", "X_A", "É", "dtstart", "Location"] {
      done = run_command("{command} --drop STATUS --drop {name} -o new.ics -r report")
      expect done.exit_code == 2 and done.stdout == "" and done.stderr.lines()[0].contains("--drop")
      expect read_file("new.ics") is none and read_file("report") is none
    }

    expect run_command("{command} --drop exdate") == refused(
      2,
      "--drop EXDATE can't be used, since meetings keep their UIDs, times, rooms and guests",
    )
  })
}
