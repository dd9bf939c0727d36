# Reviews
Each review is as it was written. Since then, the first one's bugs 1, 2 and 4 and the second one's bugs
1 and 2 have been fixed, and a moved meeting that's canceled has a note. The other bugs are still open.

## 2027-01-07, of commit b08e697
Five bugs. All need unusual input, but the first four exit with 0 and the wrong meetings. Below,
each line of an input is one VEVENT, with its properties separated by spaces, and every run has
`--until 2027-12-31` unless another date is given. Rule numbers are those of NOTES.md.

### Bugs, worst first
**1. An all-day series that ends at 23:59, written in UTC, gains a meeting, even with `--zone`.**

    UID:d DTSTART;VALUE=DATE:20270104 RRULE:FREQ=WEEKLY;UNTIL=20270118T045900Z

- Right: that's 23:59 on January 17 in New York, so `--zone America/New_York` gives January 4 and 11,
  and without `--zone` it's refused. NOTES.md excepts only the meeting's own time, 23:59:59, and some
  zone's midnight or the second before. 04:59:00 is none of those.
- Seen: `COUNT=3`, so January 18 is invented, with the option or without, and there's no note. With
  `T045959Z`, both runs are right.
- It can lose one too. `UNTIL=20270117T233059Z` is on January 18 in Berlin, but gives `COUNT=2`, with
  `--zone Europe/Berlin` or without.

**2. A cancellation that's written with `TZID=UTC` cancels the wrong day of an all-day series.**

    UID:d DTSTART;VALUE=DATE:20270109 RRULE:FREQ=DAILY;COUNT=4 EXDATE;TZID=UTC:20270110T230000

- Right: as for the same instant written `EXDATE:20270110T230000Z`. That's refused without `--zone`,
  as NOTES.md says of an exception whose zone makes it unclear. With `--zone Europe/Berlin` it's the
  midnight of January 11, which leaves January 9, 10 and 12.
- Seen: January 9, 11 and 12, with the option or without, and no note. The canceled meeting comes
  back and another is lost (rules 1 and 3). With `--zone`, `TZID=Europe/London` does the same.

**3. With no main event, canceling one day loses a meeting on another.** With `--zone Europe/Berlin`:

    UID:s RECURRENCE-ID:20270104T080000Z DTSTART:20270104T080000Z SEQUENCE:1
    UID:s RECURRENCE-ID:20270104T140000Z DTSTART:20270104T140000Z
    UID:s RECURRENCE-ID;VALUE=DATE:20270111 STATUS:CANCELLED

- Right: both meetings of January 4, as without the third event, or else a refusal (rules 1 and 7).
  NOTES.md's order of clocks makes this series all-day, but these are two meetings, not two versions.
- Seen: only the one at 08:00. The report says "kept whole", and that the other "has a newer version".
  Without `--zone` it's refused, with a message that asks for that option.

**4. A newer cancellation loses if its DTSTAMP isn't spelled in the usual way.**

    UID:s DTSTART:20270301T150000Z DTSTAMP:20270105T120000Z
    UID:s DTSTART:20270301T150000Z STATUS:CANCELLED DTSTAMP;TZID=America/New_York:20270105T090000

- Right: no meeting, since the second is stamped 14:00 UTC and the later DTSTAMP wins. RFC 5545 wants
  UTC there, so a refusal would do too (rule 7).
- Seen: the canceled meeting comes back, and the report says that the cancellation "has a newer
  version". The same happens with `DTSTAMP:2027-02-05T09:00:00Z`, a month later.

**5. A made-up UID depends on a dropped property (minor).** With `--drop X-A`:

    UID:s DTSTART:20270104T100000Z X-A:one
    DTSTART:20270105T100000Z

- Right: the second event has the same UID as when X-A isn't in the file. The ticket says "written as
  if they'd never had" it, and NOTES.md that this UID doesn't depend on what it said.
- Seen: `c47bbd1d…` as above, `2f8f116c…` with no X-A, and `6dd1744c…` if X-A's value is folded onto a
  second line. So loading a later export that differs only in what's dropped can double that event.

### For the owner to decide
Each was tried, and follows from README.md, NOTES.md or RFC 5545, but could hurt a user.
- **`--zone` doesn't settle every UNTIL.** Bug 1's series with `UNTIL=20270118T030000Z` meets on January
  18 even with `--zone America/New_York`, where that's 22:00 the day before. A floating series at 20:00
  with `UNTIL=20270118T235959Z` does too with `--zone America/Los_Angeles`. Neither has a note.
- **A change of the clocks can shorten every later meeting.** A weekly 22:00 to 06:00 shift in Berlin,
  with a "this and future" edit on March 27 that gives a new room and the same hours, ends at 05:00
  from then on. A series that starts on March 28 from 02:00 to 03:00 has no length in any week. A
  one-off that night from 02:30 to 03:00 has the whole calendar refused.
- **A "this and future" edit in another zone moves the later meetings,** even if its own stays at the
  same instant. A 15:00 Berlin series, edited on March 8 as 09:00 New York, meets at 14:00 in Berlin on
  March 15 and 22.
- **A stage can leave out an edit without a word.** If a series ended before `--from`, an edit for a day
  in the stage is left out, and only an earlier stage's report says so.
- **`--drop` can hide a room or a doubt.** `--drop RESOURCES` joins meetings whose rooms are given only
  there, while `--drop LOCATION` is refused. `--drop STATUS` makes a tentative meeting look firm.
- **`--drop` can be refused for a name that no event has,** though the ticket says that's no error:
  `--drop DTEND` exits with 2 on a calendar that has only DURATION.
- **A dropped property can still have the calendar refused:** a SEQUENCE that isn't a number, on one of
  two versions, or an X- property whose TZID names a broken VTIMEZONE.
- **A UID with a space after it is another series.** A cancellation with `UID:s ` leaves the meeting of
  `UID:s`, and the report calls "(UID s )" canceled.
- **The shell can still spoil a file, as README.md warns.** `>> old.ics` changes the old calendar,
  `--report x | tee x` left only the report in x, and `--out x 2> x` loses the report.
- **Some inputs are slow.** With `--until 9999-12-31`, 50 endless weekly series take 30 s. A VTIMEZONE in
  Outlook's style takes about 25 ms, so 1,000 copies that differ in an X- line take 28 s. 100 monthly
  rules that never match take 12 s, despite their UNTIL.

### What else was tried, with no bug found
- 2,500 random rules against dateutil. The 29 that differ are of two kinds, week numbers around the
  new year and BYSETPOS in a rule's first week, where the program's reading fits RFC 5545.
- 1,659 times in IANA's zones against zoneinfo. Five differ, all in 2050, which looks like another
  edition of the data.
- 5,000 random or damaged calendars around the years 0 and 9999 and the changes of the clocks, with
  mixed zones, huge lengths, stages and `--zone`. None panicked or hung.
- A file cut at every byte, the same calendar twice, links to the old calendar, a full disk, the
  program piped into itself, bad names for `--drop`, and tied versions that differ in what's dropped.
- 6.5 million meetings in the calendar's own zone, 200,000 one-offs, a 30 MB attachment, and 20,000
  each of EXDATEs, versions and "this and future" edits. Each took 4 s or less.
- The `--zone` that's over 12 hours behind UTC, which the owner has settled. Stages do disagree there.

## 2027-01-07, second review, of commit a950d58
Six more bugs. The code is as in the review above, whose findings aren't repeated, and inputs are
written in the same way. All six need unusual input and exit with 0. The first four give wrong meetings.

### Bugs, worst first
**1. A "this and future" edit that names no meeting moves all the later ones to an invented time.**

    UID:s DTSTART:20270104T100000Z RRULE:FREQ=WEEKLY;COUNT=5
    UID:s RECURRENCE-ID;RANGE=THISANDFUTURE:20270118T000000Z DTSTART:20270118T100000Z LOCATION:B

- Right: January 25 and February 1 stay at 10:00, or else a refusal (rules 2 and 7). NOTES.md says that
  such an edit moves the later meetings "only if it moves its own meeting", and this one has none. Both
  events start at 10:00.
- Seen: besides the extra meeting, January 18, 25 and February 1 are at 20:00. The only note says that
  the edit "counts as an extra one". With `EXDATE;VALUE=DATE:20270118` on the series, the other two are
  still at 20:00, and there's no note. A RECURRENCE-ID that's an hour late puts them at 09:00.

**2. A cancellation with no DTSTAMP loses to a version that has one.**

    UID:s DTSTART:20270301T150000Z DTSTAMP:20270101T000000Z
    UID:s DTSTART:20270301T150000Z STATUS:CANCELLED LAST-MODIFIED:20270105T000000Z

- Right: a refusal, as for any two versions that differ with neither newer, or else no meeting (rules 3
  and 7). Nothing says that the first is newer, and the only other date says that it's older.
- Seen: the canceled meeting comes back, and the report says that the cancellation "has a newer
  version". The same goes for an edit and a cancellation of one meeting. This is near bug 4 above, but
  here there's no stamp to read.

**3. A later added date, even a canceled one, brings back an edited meeting from after the rule's end.**

    UID:s DTSTART:20270104T100000Z RRULE:FREQ=WEEKLY;UNTIL=20270112T000000Z RDATE:20270601T100000Z EXDATE:20270601T100000Z
    UID:s RECURRENCE-ID:20270125T100000Z DTSTART:20270125T110000Z

- Right: January 4 and 11, as without the RDATE and the EXDATE. README.md says, under "What's proved",
  that an edit is left out "if it's for a time after its series' rule ended". NOTES.md says after the
  series has ended, which is also so here.
- Seen: January 25 is kept too, with the note that it's an extra one. Likewise without the EXDATE.
- It goes the other way too. With no RDATE and `UNTIL=20270117T000000Z`, an edit for January 13 is left
  out as "after this series ended", though the rule hadn't.

**4. The same start and end count as another length if one event has DURATION in days.**

    UID:s DTSTART;TZID=Europe/Berlin:20270306T100000 DURATION:P1D RRULE:FREQ=WEEKLY;COUNT=5
    UID:s RECURRENCE-ID;RANGE=THISANDFUTURE;TZID=Europe/Berlin:20270313T100000 DTSTART;TZID=Europe/Berlin:20270313T100000 DTEND;TZID=Europe/Berlin:20270314T100000

- Right: one series, with every meeting ending at 10:00 (rules 2 and 5). The edit leaves its own meeting
  as it was, and the clocks don't change that night, so the later ones keep their length.
- Seen: two entries. The later meetings now last 24 hours, so that of March 27 ends at 11:00. Without
  the RANGE, the times are right, but there are three entries.

**5. A period that's added in another zone stays out of its series (minor).**

    UID:s DTSTART;TZID=Europe/Berlin:20270104T100000 DURATION:PT1H RRULE:FREQ=WEEKLY;COUNT=5 RDATE;VALUE=PERIOD;TZID=America/New_York:20270208T040000/20270208T050000

- Right: one series of six (rule 5), as when that period is written in UTC or ends with `/PT1H`.
  NOTES.md says that a date that's added in another zone is put on its series' clock.
- Seen: "broken up", into five and a single event that starts in Berlin and ends in New York.

**6. The report can give a canceled series the wrong title (minor).**

    UID:s RECURRENCE-ID:20270111T100000Z STATUS:CANCELLED
    UID:s SUMMARY:Board DTSTART:20270104T100000Z RRULE:FREQ=WEEKLY STATUS:CANCELLED

- Right: "Board (UID s): canceled", as with the events in the other order.
- Seen: "Untitled (UID s): canceled". If an older version comes first, it's that version's title.

### For the owner to decide
Each was tried. They're deliberate, or the input is against RFC 5545, but they could hurt a user.
- **A moved meeting vanishes with no note if its old time is also an EXDATE,** even if the edit has a
  higher SEQUENCE than the series. That's "canceling wins", but an export that writes every move that
  way would lose them all. A newer edit also goes unmentioned after a "this and future" cancellation,
  in a canceled series, or for the second meeting of a day that's canceled by a bare date.
- **A series in UTC has UTC's days, even with `--zone`.** For a daily 22:00 UTC meeting, which is 09:00
  in Sydney, `EXDATE;VALUE=DATE:20270105` cancels Sydney's January 6, with no note. Such a meeting on
  Sydney's March 1 is left out by `--from 2027-03-01`, despite X-WR-TIMEZONE.
- **A series that ends before it starts still meets once,** with no note, as with a DTSTART on January 4
  and `UNTIL=20270103T225959Z`. If that's how the old tool deletes a series, a meeting comes back.
- **A cancellation's own dates are ignored with no note.** An RDATE on a canceling event cancels
  nothing, and `RRULE:FREQ=WEEKLY;COUNT=2` on a "this and future" cancellation doesn't limit it to two.
- **A bare date on an edit can take the wrong meeting.** For a series that starts at 15:00 and has
  `BYHOUR=9,15`, a "this and future" edit by date, with a 09:00 start, doubles that day's 09:00 meeting
  and moves the later ones to 03:00 and 09:00, with no note.
- **Some contradictions are settled silently, despite rule 7.** `DTSTART;TZID=Europe/Berlin:…T090000Z`
  loses its zone, so the series shifts by an hour in summer. Of two TZIDs, the first counts. Of two
  RDATEs with one start and different lengths, the last does. Two timed RDATEs on one day of an all-day
  series become one all-day event.
- **A vCalendar 1.0 file is relabeled as `VERSION:2.0`.** Its `TZ:-05` is copied but not applied, and a
  room stays in quoted-printable, as `Caf=C3=A9`.
- **A change of the clocks shows in whole days and hourly rules.** A monthly midnight-to-midnight event
  in Berlin is written to end at 01:00 on March 29. `FREQ=HOURLY;COUNT=5` from 00:00 on March 28 gives
  four meetings, and from 00:00 on October 31 it leaves a gap of an hour.
- **Differences that no one sees still break up a series, and `--drop` can't help.** Those are `MAILTO:`
  for `mailto:` or `RSVP=true` for `RSVP=TRUE` on a guest, and ACKNOWLEDGED on a dismissed reminder.
- **Every entry gets a full copy of the old event.** A reminder at a fixed time is then due once for
  each. A monthly meeting with a 3 MB attachment makes 560 MB over 15 years. `METHOD:REQUEST` is kept
  too, so the new tool may take each entry as an invitation.
- **One far-off RECURRENCE-ID is costly.** An hourly series with an edit for the year 4501 takes 16 s
  and 7.5 GB, even with `--until 2031-12-31`. README.md does warn of this.
- **Exit code 2 doesn't always mean that nothing was saved.** With `--report` in a missing folder, `--out`
  has already been written. `--out /dev/null --report /dev/null`, as a trial run, is refused.

### What else was tried, with no bug found
- 12,000 random series with two rules, added periods, mixed zones and each kind of edit. Each was
  converted in two stages and in one, with its events doubled, with its lines shuffled, with and without
  `--zone` and `--max-interval`, and again from its own output. The meetings always agreed, apart from
  the order of two RDATEs with one start. The stages' UIDs, counts, next days and notes on
  cancellations were right.
- The same series through the program of commit 5434c9c, from before `--drop`. The new calendar and the
  report were the same, byte for byte, as the ticket asks.
- Times around the changes of the clocks from 2000 to 2040, in every IANA zone that has any, by name and
  as a VTIMEZONE, against zoneinfo. By name, some in Canada, Cuba, Morocco and Moldova differ, which fits
  the program's newer data (2026f against 2025b).
- Standard input as the calendar with `--out` on the same file, named pipes, dangling links, closed
  streams, a private `--out` file, repeated options, and odd spellings of numbers in rules.
- 5,000 guests, 50,000 edits or cancellations, 40,000 RDATEs or EXDATEs, a 40 MB line, and 2,000
  birthdays from the year 1604. Each took 10 s or less.
