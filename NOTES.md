# Notes

## Open questions about the spec
- **Are two versions copies if only their DTSTAMPs differ, and those can't be compared?** For now they
  differ, as they would in LAST-MODIFIED, and are refused. `--drop DTSTAMP` makes them copies. They
  then convert, and the report may say that one "has a newer version", though that isn't known.
- **Is a series all-day if it has no main event, and its RECURRENCE-IDs mix bare dates with a TZID?**
  For now it's in that zone, by the order of clocks under "Exceptions". So `TZID=UTC:20270110T230000`
  there means January 10 even with `--zone Europe/Berlin`, while `20270110T230000Z` means January 11.

## Rules that must always hold
With `--from`, "up to the end date" means the stage, from that day to the end date, here and below.

1. Up to the end date, no meeting is lost, doubled or invented.
2. Every meeting keeps its local time, its length, its room, its guests, and its other details
   that `--drop` doesn't name.
3. A canceled meeting never comes back.
4. The new calendar has only plain weekly series and single events. Meetings share a series only
   when they're evenly spaced and their details agree.
5. As many meetings as possible stay in series.
6. The report names every series that was broken up or cut short.
7. The old calendar is never changed, and one that can't be understood is refused, not guessed at.
8. A cancellation up to the end date takes effect or is named in the report, unless it has been
   replaced, or its series is wholly canceled or has no main event.
9. `--zone` changes nothing for a calendar that converts without it.
10. Two stages of one calendar, of which the second begins the day after the first ends, have between
    them exactly the meetings of one stage that spans both, each once and with the same details.
    README.md has the one exception, for a `--zone` that's over 12 hours behind UTC.
11. Stages of one calendar that don't overlap never share a UID.
12. Without `--from`, none of the rules under "Stages" applies.
13. No event of the new calendar has a property that was dropped.
14. A difference in a dropped property alone never breaks up a series, unless it cancels a meeting.
15. Without `--drop`, none of the rules under "Dropped properties" applies.
16. A "this and future" edit moves later meetings only if it moves a meeting of the series.
17. A cancellation never loses to a version that isn't known to be newer.
18. An edited meeting that a cancellation takes away is named in the report, unless the edit has been
    replaced, its series is wholly canceled, or its new start is before `--from` or after the end date.

## Other rules
**The new calendar**
- Without `--from`, a one-off appointment after the end date is kept.
- Two old events never share a series, even if they look alike.
- A series has one weekday and one time of day, so "Mondays and Wednesdays" becomes two series.
- A run never steps over a meeting that's alike and has the same weekday and time. Rule 5 is among
  such runs. Two identical meetings at the same time both stay, and count as each other's neighbors.
  So alike series don't overlap, even where that would leave fewer single events.
- Details are every property and reminder, including the guests' answers, but not their order, nor
  DTSTAMP, SEQUENCE, CREATED, LAST-MODIFIED or a dropped property. Lengths and time zones have to
  agree too.
- Without `--from`, a series' first entry keeps its UID, and the rest get `-2`, `-3` and so on, with
  `-new` added if that's taken. An event with no UID is given one.
- Wholly canceled events, to-dos and other components that aren't events are left out, and reported.

**Exceptions**
- An edit replaces its meeting whole, and inherits no room or guest from the series.
- A "this and future" edit gives the later meetings its details. It moves them only if it moves its
  own meeting, and gives them its length only if it changes that meeting's.
- Canceling wins over adding or moving, unless a newer version replaces the cancellation. Canceling
  a series, or "this and future" meetings, cancels their edited meetings too.
- A bare date cancels all of a series' meetings on that day, in a "this and future" cancellation
  too. To add or edit one, it means that day at the series' starting time.
- A moved meeting is judged by its new date, so it may cross the end date in either direction.
- An edit that matches no meeting is kept as an extra one, unless it's for a time after a series
  with a rule has ended, when it's left out. Both are reported. Edits with no series at all are kept
  up to the end date. Their series' clock is then taken from their RECURRENCE-IDs: a zone if any has
  one, or else floating, all-day or UTC, in that order.
- Of the versions of an event, the highest SEQUENCE wins. Among those that have it, the latest DTSTAMP
  does, but only if each has one, and they're all valid times in UTC or all valid times with no zone.
  Otherwise none of them is newer, whatever is dropped.
- A newer event for one meeting decides that meeting alone. For the later ones, a "this and future"
  event is replaced only by another that names the same meeting. For the rest of its day, a
  cancellation by a bare date is replaced only by an event that names that bare date too.
- A series is "cut short" only if it has a meeting after the end date that isn't canceled.

**The report**
- Each EXDATE value or canceling event that names no meeting has a note, apart from rule 8's
  exceptions. Its day is by the series' clock. Meetings go by their original times, and added, extra
  and canceled ones count. An edit that's replaced or left out isn't a meeting. A bare date names any
  meeting on its day. An exact copy of a canceling event has a note of its own.
- A "this and future" cancellation that names no meeting still cancels the later ones.
- A series is wholly canceled only by its main event's STATUS. If it has just lost every meeting, it
  still gets these notes.
- An RRULE, RDATE or EXDATE on an edit of one meeting is ignored. It has a note, even after the end
  date, unless the edit is replaced, canceled or left out, or the main event has that property with
  the same parameters and value. The parameters' order and needless quotes don't matter.
- Each edit whose own meeting is canceled has a note, apart from rule 18's exceptions, even if it
  matches no meeting or its series has no main event. Its new start goes by its own clock. An exact
  copy has a note of its own. A "this and future" edit isn't replaced while it still counts for the
  later meetings, so it has the note if a newer event cancels just its own.
- These three kinds of note follow a series' other notes, in the order of the file.

**Stages**
- The new calendar has just the meetings that start in the stage, each by its own clock, and a moved
  one by its new date. That goes for one-off appointments too. The runs are the best for those alone.
- History still counts, for COUNT, for "this and future" events, and for what's refused.
- An old event that becomes one entry, and has no uncanceled meeting outside the stage, keeps its UID.
  Every other entry adds its first day, as in `s-20270118`, and then `-2`, `-3` and so on if it isn't
  its series' first on that day. It adds `-new` if that's taken, even by an event outside the stage.
- The totals cover the stage. A third line counts the uncanceled meetings before it.
- An event with meetings before the stage, and in or after it, has a section as "began earlier".
  "Broken up" means several entries in the stage, and a later one-off is cut short.
- An event whose meetings all start before the stage has no section, unless one is still under way,
  a cancellation in the stage matches no meeting, or an edit of a canceled meeting would start in the
  stage. It's then "ended earlier", with all its notes.
- An event with no meeting at all is listed as canceled in every stage. Each of its notes on a
  cancellation, or on an edit of a canceled meeting, is in the one stage that has its day.
- Each earlier meeting that ends after the first day begins, by its start's clock, has a note. So does
  the day of the earliest meeting after the end date. They come in that order, before other notes.
- Which entry or meeting starts first goes by what each one's own clock shows, even across zones.

**Dropped properties**
- `--drop` takes a whole name, in either case, and every line of an event with that name goes.
  Reminders, time zones and the calendar's heading keep theirs.
- A name that no event has, or that's given twice, is no error. One that's empty, or has anything but
  ASCII letters, digits and hyphens, exits with 2.
- UID, DTSTART, DTEND, DURATION, RRULE, RDATE, EXDATE, EXRULE, RECURRENCE-ID, LOCATION and ATTENDEE
  exit with 2 if any event of the old calendar has that property, or one of the new calendar needs it.
- The runs, the UIDs and the report follow from the entries that result. The UID that's made up for an
  event with none doesn't depend on what a dropped property said.
- The report has no lines on dropping, and keeps the old calendar's titles and line numbers.

**Times**
- DTSTART is always a series' first meeting, even if it's off the rule or after its UNTIL.
- A day that a month doesn't have is skipped. A time that the clocks skip is kept, as it's written.
- A zone is taken from the calendar's VTIMEZONE, or else from the IANA data in the program.
- An end, an added date or an edit that's written in UTC is put on its series' clock, as is a date
  that's added in another zone. One in the second pass of an hour that the clocks repeat stays as it's
  written, but it's canceled and moved by its local day and time.
- DTEND gives each meeting the same elapsed length, even across a change of the clocks. An all-day
  event with no length lasts one day.

**The company's zone**
- `--zone` is used only for an UNTIL, EXDATE, RDATE or RECURRENCE-ID that's refused without it
  because its series is all-day or floating. That's read as what the zone's clocks then showed, or
  as that day. One that's written in that very zone is taken as it's written. The end of an added
  period is read like its start.
- The series stays all-day or floating. If the RECURRENCE-ID of a "this and future" edit of a
  floating series is read in the zone, the later meetings get that edit's start as a floating time.
- An edit's own start in UTC or in a zone keeps its reading, so that one meeting is written with its
  zone, and breaks up a floating series.
- An UNTIL isn't refused for a meeting after a "this and future" cancellation, or after the one that
  shows that the series is cut short. It's then read as a local time, even with `--zone`, to say if
  a cancellation names such a meeting.
- A VTIMEZONE that `--zone` names, but that can't be read, has the calendar refused only where it's
  needed.

**The whole calendar is refused if it has**
- Broken syntax, text that isn't UTF-8, a second VCALENDAR, an event inside another component, or
  components nested over 32 deep. A line may end in several carriage returns, but can't have one
  inside it.
- An event in a time zone that's unknown, that has two definitions with different changes of the
  clocks, or that has a rule that changes them more than once a month.
- A time at midnight that's marked VALUE=DATE. At any other time of day, the mark is ignored.
- EXRULE on a series or an edit, RANGE=THISANDPRIOR, a rule part that isn't in RFC 5545, or a "this
  and future" edit with a rule or dates of its own.
- A METHOD other than PUBLISH or REQUEST, or a CALSCALE other than GREGORIAN, in any case. Both may
  be absent.
- Two versions of an event that differ, with neither newer. A dropped property is no difference,
  unless it cancels just one of them. DTSTAMP is one, unless it's dropped.
- A "this and future" edit that matches no meeting, but would move a later one, even one that's
  canceled or outside the stage. It moves none that has an edit of its own or follows another such
  edit, and none of a series that's wholly canceled. An extra meeting isn't a match.
- An end before its start.
- Without `--zone`, an EXDATE, RDATE or RECURRENCE-ID that's in UTC or has a TZID, on a floating
  series, or on an all-day one unless it's at midnight. A midnight names the day as it's written, with
  the option or without.
- Without `--zone`, an UNTIL in UTC on an all-day or floating series, with a meeting so near it that
  the zone decides. With the option or without, it's read as a local time if it's that meeting's own
  time or 23:59:59, or for an all-day series if it's some zone's midnight, or the second before, and
  that's on the same day in UTC. Only a whole quarter of an hour counts as some zone's midnight.
