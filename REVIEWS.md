# Reviews

## 2027-01-07, of commit b08e697
Five bugs. All need unusual input, but the first four exit with 0 and the wrong meetings. Below,
each line of an input is one VEVENT, with its properties separated by spaces, and every run has
`--until 2027-12-31` unless another date is given. Rule numbers are those of NOTES.md.

### Bugs, worst first
**1. An all-day series that ends at 23:59, written in UTC, gains a meeting, even with `--zone`.**

    UID:d DTSTART;VALUE=DATE:20270104 RRULE:FREQ=WEEKLY;UNTIL=20270118T045900Z

- Right: that's 23:59 on January 17 in New York, so `--zone America/New_York` gives January 4 and 11,
  and without `--zone` it's refused. NOTES.md excepts only the meeting's own time, 23:59:59, and some
  zone's midnight or the second before. 04:59:00 is none of those.
- Seen: `COUNT=3`, so January 18 is invented, with the option or without, and there's no note. With
  `T045959Z`, both runs are right.
- It can lose one too. `UNTIL=20270117T233059Z` is on January 18 in Berlin, but gives `COUNT=2`, with
  `--zone Europe/Berlin` or without.

**2. A cancellation that's written with `TZID=UTC` cancels the wrong day of an all-day series.**

    UID:d DTSTART;VALUE=DATE:20270109 RRULE:FREQ=DAILY;COUNT=4 EXDATE;TZID=UTC:20270110T230000

- Right: as for the same instant written `EXDATE:20270110T230000Z`. That's refused without `--zone`,
  as NOTES.md says of an exception whose zone makes it unclear. With `--zone Europe/Berlin` it's the
  midnight of January 11, which leaves January 9, 10 and 12.
- Seen: January 9, 11 and 12, with the option or without, and no note. The canceled meeting comes
  back and another is lost (rules 1 and 3). With `--zone`, `TZID=Europe/London` does the same.

**3. With no main event, canceling one day loses a meeting on another.** With `--zone Europe/Berlin`:

    UID:s RECURRENCE-ID:20270104T080000Z DTSTART:20270104T080000Z SEQUENCE:1
    UID:s RECURRENCE-ID:20270104T140000Z DTSTART:20270104T140000Z
    UID:s RECURRENCE-ID;VALUE=DATE:20270111 STATUS:CANCELLED

- Right: both meetings of January 4, as without the third event, or else a refusal (rules 1 and 7).
  NOTES.md's order of clocks makes this series all-day, but these are two meetings, not two versions.
- Seen: only the one at 08:00. The report says "kept whole", and that the other "has a newer version".
  Without `--zone` it's refused, with a message that asks for that option.

**4. A newer cancellation loses if its DTSTAMP isn't spelled in the usual way.**

    UID:s DTSTART:20270301T150000Z DTSTAMP:20270105T120000Z
    UID:s DTSTART:20270301T150000Z STATUS:CANCELLED DTSTAMP;TZID=America/New_York:20270105T090000

- Right: no meeting, since the second is stamped 14:00 UTC and the later DTSTAMP wins. RFC 5545 wants
  UTC there, so a refusal would do too (rule 7).
- Seen: the canceled meeting comes back, and the report says that the cancellation "has a newer
  version". The same happens with `DTSTAMP:2027-02-05T09:00:00Z`, a month later.

**5. A made-up UID depends on a dropped property (minor).** With `--drop X-A`:

    UID:s DTSTART:20270104T100000Z X-A:one
    DTSTART:20270105T100000Z

- Right: the second event has the same UID as when X-A isn't in the file. The ticket says "written as
  if they'd never had" it, and NOTES.md that this UID doesn't depend on what it said.
- Seen: `c47bbd1d…` as above, `2f8f116c…` with no X-A, and `6dd1744c…` if X-A's value is folded onto a
  second line. So loading a later export that differs only in what's dropped can double that event.

### For the owner to decide
Each was tried, and follows from README.md, NOTES.md or RFC 5545, but could hurt a user.
- **`--zone` doesn't settle every UNTIL.** Bug 1's series with `UNTIL=20270118T030000Z` meets on January
  18 even with `--zone America/New_York`, where that's 22:00 the day before. A floating series at 20:00
  with `UNTIL=20270118T235959Z` does too with `--zone America/Los_Angeles`. Neither has a note.
- **A change of the clocks can shorten every later meeting.** A weekly 22:00 to 06:00 shift in Berlin,
  with a "this and future" edit on March 27 that gives a new room and the same hours, ends at 05:00
  from then on. A series that starts on March 28 from 02:00 to 03:00 has no length in any week. A
  one-off that night from 02:30 to 03:00 has the whole calendar refused.
- **A "this and future" edit in another zone moves the later meetings,** even if its own stays at the
  same instant. A 15:00 Berlin series, edited on March 8 as 09:00 New York, meets at 14:00 in Berlin on
  March 15 and 22.
- **A stage can leave out an edit without a word.** If a series ended before `--from`, an edit for a day
  in the stage is left out, and only an earlier stage's report says so.
- **`--drop` can hide a room or a doubt.** `--drop RESOURCES` joins meetings whose rooms are given only
  there, while `--drop LOCATION` is refused. `--drop STATUS` makes a tentative meeting look firm.
- **`--drop` can be refused for a name that no event has,** though the ticket says that's no error:
  `--drop DTEND` exits with 2 on a calendar that has only DURATION.
- **A dropped property can still have the calendar refused:** a SEQUENCE that isn't a number, on one of
  two versions, or an X- property whose TZID names a broken VTIMEZONE.
- **A UID with a space after it is another series.** A cancellation with `UID:s ` leaves the meeting of
  `UID:s`, and the report calls "(UID s )" canceled.
- **The shell can still spoil a file, as README.md warns.** `>> old.ics` changes the old calendar,
  `--report x | tee x` left only the report in x, and `--out x 2> x` loses the report.
- **Some inputs are slow.** With `--until 9999-12-31`, 50 endless weekly series take 30 s. A VTIMEZONE in
  Outlook's style takes about 25 ms, so 1,000 copies that differ in an X- line take 28 s. 100 monthly
  rules that never match take 12 s, despite their UNTIL.

### What else was tried, with no bug found
- 2,500 random rules against dateutil. The 29 that differ are of two kinds, week numbers around the
  new year and BYSETPOS in a rule's first week, where the program's reading fits RFC 5545.
- 1,659 times in IANA's zones against zoneinfo. Five differ, all in 2050, which looks like another
  edition of the data.
- 5,000 random or damaged calendars around the years 0 and 9999 and the changes of the clocks, with
  mixed zones, huge lengths, stages and `--zone`. None panicked or hung.
- A file cut at every byte, the same calendar twice, links to the old calendar, a full disk, the
  program piped into itself, bad names for `--drop`, and tied versions that differ in what's dropped.
- 6.5 million meetings in the calendar's own zone, 200,000 one-offs, a 30 MB attachment, and 20,000
  each of EXDATEs, versions and "this and future" edits. Each took 4 s or less.
- The `--zone` that's over 12 hours behind UTC, which the owner has settled. Stages do disagree there.
