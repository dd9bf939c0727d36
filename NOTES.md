# Notes

## Open questions about the spec
There are none.

## Rules that must always hold
With `--from`, "up to the end date" means the stage, from that day to the end date, here and below.
README.md's known limits have the rare inputs on which the program falls short of these.

1. Up to the end date, no meeting is lost, doubled or invented.
2. Every meeting keeps its local time, its length, its room, its guests, and its other details
   that `--drop` doesn't name.
3. A canceled meeting never comes back, and a cancellation never loses to a version that isn't known
   to be newer.
4. The new calendar has only plain weekly series and single events. Meetings share a series only
   when they're evenly spaced and their details agree.
5. As many meetings as possible stay in series.
6. The report names every series that was broken up or cut short.
7. The old calendar is never changed, and one that can't be understood is refused, not guessed at.
8. A cancellation up to the end date takes effect or is named in the report, unless it has been
   replaced, or its series is wholly canceled or has no main event.
9. An edited meeting that a cancellation takes away is named in the report, unless the edit has been
   replaced, its series is wholly canceled, or its new start is before `--from` or after the end date.
10. A "this and future" edit moves later meetings only if it moves a meeting of the series.
11. `--zone` changes nothing for a calendar that converts without it.
12. Two stages of one calendar, of which the second begins the day after the first ends, have between
    them exactly the meetings of one stage that spans both, each once and with the same details.
    Stages that don't overlap never share a UID.
13. No event of the new calendar has a property that was dropped, and a difference in one alone never
    breaks up a series, unless it cancels a meeting.

## Other rules
A series' main event is the one that isn't an edit or a cancellation of some of its meetings.

**The new calendar**
- Without `--from`, a one-off appointment after the end date is kept.
- Two old events never share a series, even if they look alike.
- A series has one weekday and one time of day, so "Mondays and Wednesdays" becomes two series.
- A run never steps over a meeting that's alike and has the same weekday and time, even where that
  would leave fewer single events. Rule 5 is among such runs. Two identical meetings at the same time
  both stay, and count as each other's neighbors.
- Details are every property and reminder, including the guests' answers, but not their order, nor
  DTSTAMP, SEQUENCE, CREATED, LAST-MODIFIED or a dropped property. Lengths and time zones have to
  agree too.
- Without `--from`, a series' first entry keeps its UID, and the rest get `-2`, `-3` and so on, with
  `-new` added if that's taken. An event with no UID is given one.
- Wholly canceled events, to-dos and other components that aren't events are left out, and reported.
  Tentative events are kept.

**Edits and cancellations**
- An edit replaces its meeting whole, and inherits no room or guest from the series.
- A "this and future" edit gives its details to the later meetings that have no edit of their own, up
  to the next such edit. It changes their start or their length only if it changes its own meeting's.
  The same start in another zone counts as a change.
- Canceling wins over adding or moving, unless a newer version replaces the cancellation. Canceling
  a series, or "this and future" meetings, cancels their edited meetings too.
- A "this and future" cancellation that names no meeting still cancels the later ones.
- A bare date cancels all of a series' meetings on that day, in a "this and future" cancellation
  too. To add or edit one, it means that day at the series' starting time.
- A moved meeting is judged by its new date, so it may cross the end date or `--from` either way.
- An edit that matches no meeting is kept as an extra one. It's left out instead if its series has a
  rule, and it's for a time after all of that series' dates, including added and canceled ones. Both
  are reported.
- With no main event, edits are kept up to the end date. A TZID on any RECURRENCE-ID puts the series
  in that zone, even if the others are bare dates. Otherwise it's floating, all-day or in UTC, by the
  first of those that a RECURRENCE-ID is. So `TZID=UTC:20270110T230000` there means January 10 even
  with `--zone Europe/Berlin`, while `20270110T230000Z` among bare dates means January 11.

**Versions of an event**
- The highest SEQUENCE wins. Among those that have it, the latest DTSTAMP does, but only if each has
  one, and they're all valid times in UTC or all valid times with no zone. Otherwise none of them is
  newer, whatever is dropped, and the calendar is refused unless they're copies.
- A dropped property doesn't keep versions from being copies, unless it cancels just one of them. So
  versions that differ only in DTSTAMPs that can't be compared are refused, but with `--drop DTSTAMP`
  they're copies, and the report may call one newer.
- A newer event for one meeting decides that meeting alone. For the later ones, a "this and future"
  event is replaced only by another that names the same meeting. For the rest of its day, a
  cancellation by a bare date is replaced only by an event that names that bare date too. An event
  is reported as replaced only if none of it counts.

**The report**
- A series is "cut short" only if it has a meeting after the end date that isn't canceled.
- A series is wholly canceled only by its main event's STATUS. If it has just lost every meeting, it
  still gets the three kinds of note below. They follow its other notes, in the order of the file.
- Each EXDATE value or canceling event that names no meeting has a note, apart from rule 8's
  exceptions. Its day is by the series' clock. Meetings go by their original times, and added, extra
  and canceled ones count. An edit that's replaced or left out isn't a meeting. A bare date names any
  meeting on its day. An exact copy of a canceling event has a note of its own.
- Each edit whose own meeting is canceled has a note, apart from rule 9's exceptions, even if it
  matches no meeting or its series has no main event. Its new start goes by its own clock. An exact
  copy has a note of its own. So does a "this and future" edit if a newer event cancels just its own
  meeting.
- An RRULE, RDATE or EXDATE on an edit of one meeting is ignored. It has a note, even after the end
  date, unless the edit is replaced, canceled or left out, or the main event has that property with
  the same parameters and value. The parameters' order and needless quotes don't matter.

**Stages**
- A meeting is in the stage that it starts in, by its own clock, and the runs are the best for the
  stage's meetings alone. Which entry or meeting starts first goes by each one's own clock too.
- History still counts, for COUNT and for "this and future" events.
- An old event that becomes one entry, and has no uncanceled meeting outside the stage, keeps its UID.
  Every other entry adds its first day, as in `s-20270118`, and then `-2`, `-3` and so on if it isn't
  its series' first on that day. It adds `-new` if that's taken, even by an event outside the stage.
- The totals cover the stage. A third line counts the uncanceled meetings before it.
- An event with meetings before the stage, and in or after it, has a section as "began earlier".
  "Broken up" means several entries in the stage, and a later one-off is cut short.
- An event whose meetings all start before the stage has no section, unless one is still under way,
  a cancellation in the stage matches no meeting, or an edit of a canceled meeting would start in the
  stage. It's then "ended earlier", with all its notes.
- An event with no meeting at all is listed as canceled in every stage. Each of its notes on a
  cancellation, or on an edit of a canceled meeting, is in the one stage that has its day.
- Each earlier meeting that ends after the first day begins, by its start's clock, has a note. So does
  the day of the earliest meeting after the end date. They come in that order, before other notes.

**Dropped properties**
- A name that no event has, or that's given twice, is no error, unless the new calendar needs it.
- The runs, the UIDs and the report follow from the entries that result, and the report has no lines
  on dropping. The UID that's made up for an event with none doesn't depend on what a dropped property
  said.

**Times**
- DTSTART is always a series' first meeting, even if it's off the rule.
- A day that a month doesn't have is skipped. A time that the clocks skip is kept, as it's written.
- A zone is taken from the calendar's VTIMEZONE, or else from the IANA data in the program.
- An end, an added date or an edit that's written in UTC is put on its series' clock, as is a date
  that's added in another zone. One in the second pass of an hour that the clocks repeat stays as it's
  written, but it's canceled and moved by its local day and time.
- DTEND gives each meeting the same elapsed length, even across a change of the clocks. An all-day
  event with no length lasts one day.

**All-day and floating series, and `--zone`**
- On such a series, an unclear time has the calendar refused without `--zone`. With it, that time is
  read as what the zone's clocks then showed, or as that day, and the series stays all-day or floating.
  A time that's written in that very zone is taken as it's written.
- An EXDATE, RDATE or RECURRENCE-ID is unclear if it's in UTC or has a TZID, unless the series is
  all-day and it's at midnight. That names the day as it's written. The end of an added period is read
  like its start.
- An UNTIL in UTC is unclear if a meeting is so near it that the zone decides. It's read as a local
  time instead if it's that meeting's own time or 23:59:59, or for an all-day series if it's some
  zone's midnight, or the second before, and that's on the same day in UTC. Only a whole quarter of an
  hour counts as some zone's midnight.
- No UNTIL is unclear for a meeting after a "this and future" cancellation, or after the one that
  shows that the series is cut short. It's read as a local time, to say if a cancellation names such a
  meeting.
- An edit's own start in UTC or in a zone keeps its reading, so that one meeting is written with its
  zone, and breaks up a floating series. If a "this and future" edit's RECURRENCE-ID is read in
  `--zone`, the later meetings of a floating series get its start as a floating time.
- A VTIMEZONE that `--zone` names, but that can't be read, has the calendar refused only where it's
  needed.

**The whole calendar is also refused if it has**
- Broken syntax, text that isn't UTF-8, a second VCALENDAR, an event inside another component, or
  components nested over 32 deep. A line may end in several carriage returns, but can't have one
  inside it.
- An event in a time zone that's unknown, that has two definitions with different changes of the
  clocks, or that has a rule that changes them more than once a month.
- A time at midnight that's marked VALUE=DATE. At any other time of day, the mark is ignored.
- EXRULE on a series or an edit, RANGE=THISANDPRIOR, a rule part that isn't in RFC 5545, or a "this
  and future" edit with a rule or dates of its own.
- A METHOD other than PUBLISH or REQUEST, or a CALSCALE other than GREGORIAN, in any case. Both may
  be absent.
- A "this and future" edit that matches no meeting, but would move a later one, even one that's
  canceled or outside the stage. It moves none of a series that's wholly canceled. An extra meeting
  isn't a match.
- An end before its start.
