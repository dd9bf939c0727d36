# Notes

## Open questions about the spec
- **Should `--zone` make an edit's own start floating too?** A DTSTART in UTC or in a zone is
  accepted without the option, so it keeps its reading, and that one meeting is written with its
  zone. So an edit that only writes the same time in UTC still breaks up a floating series.

## Rules that must always hold
1. Up to the end date, no meeting is lost, doubled or invented.
2. Every meeting keeps its local time, its length, its room, its guests and its other details.
3. A canceled meeting never comes back.
4. The new calendar has only plain weekly series and single events. Meetings share a series only
   when they're evenly spaced and their details agree.
5. As many meetings as possible stay in series.
6. The report names every series that was broken up or cut short.
7. The old calendar is never changed, and one that can't be understood is refused, not guessed at.
8. A cancellation up to the end date takes effect or is named in the report, unless it has been
   replaced, or its series is wholly canceled or has no main event.
9. `--zone` changes nothing for a calendar that converts without it.

## Other rules
**The new calendar**
- A one-off appointment after the end date is kept.
- Two old events never share a series, even if they look alike.
- A series has one weekday and one time of day, so "Mondays and Wednesdays" becomes two series.
- A run never steps over a meeting that's alike and has the same weekday and time. Rule 5 is among
  such runs. Two identical meetings at the same time both stay, and count as each other's neighbors.
  So alike series don't overlap, even where that would leave fewer single events.
- Details are every property and reminder, including the guests' answers, but not their order, nor
  DTSTAMP, SEQUENCE, CREATED or LAST-MODIFIED. Lengths and time zones have to agree too.
- A series' first entry keeps its UID, and the rest get `-2`, `-3` and so on, with `-new` added if
  that's taken. An event with no UID is given one.
- Wholly canceled events, to-dos and other components that aren't events are left out, and reported.

**Exceptions**
- An edit replaces its meeting whole, and inherits no room or guest from the series.
- A "this and future" edit gives the later meetings its details. It moves them only if it moves its
  own meeting, and gives them its length only if it changes that meeting's.
- Canceling wins over adding or moving, unless a newer version replaces the cancellation. Canceling
  a series, or "this and future" meetings, cancels their edited meetings too.
- A bare date cancels all of a series' meetings on that day, in a "this and future" cancellation
  too. To add or edit one, it means that day at the series' starting time.
- A moved meeting is judged by its new date, so it may cross the end date in either direction.
- An edit that matches no meeting is kept as an extra one, unless it's for a time after a series
  with a rule has ended, when it's left out. Both are reported. Edits with no series at all are kept
  up to the end date. Their series' clock is then taken from their RECURRENCE-IDs: a zone if any has
  one, or else floating, all-day or UTC, in that order.
- Of two versions of an event, the higher SEQUENCE wins, and then the later DTSTAMP.
- A newer event for one meeting decides that meeting alone. For the later ones, a "this and future"
  event is replaced only by another that names the same meeting. For the rest of its day, a
  cancellation by a bare date is replaced only by an event that names that bare date too.
- A series is "cut short" only if it has a meeting after the end date that isn't canceled.

**The report**
- Each EXDATE value or canceling event that names no meeting has a note, apart from rule 8's
  exceptions. Its day is by the series' clock. Meetings go by their original times, and added, extra
  and canceled ones count. An edit that's replaced or left out isn't a meeting. A bare date names any
  meeting on its day. An exact copy of a canceling event has a note of its own.
- A "this and future" cancellation that names no meeting still cancels the later ones.
- A series is wholly canceled only by its main event's STATUS. If it has just lost every meeting, it
  still gets these notes.
- An RRULE, RDATE or EXDATE on an edit of one meeting is ignored. It has a note, even after the end
  date, unless the edit is replaced, canceled or left out, or the main event has that property with
  the same parameters and value. The parameters' order and needless quotes don't matter.
- Both kinds of note follow a series' other notes, in the order of the file.

**Times**
- DTSTART is always a series' first meeting, even if it's off the rule or after its UNTIL.
- A day that a month doesn't have is skipped. A time that the clocks skip is kept, as it's written.
- A zone is taken from the calendar's VTIMEZONE, or else from the IANA data in the program.
- An end, an added date or an edit that's written in UTC is put on its series' clock, as is a date
  that's added in another zone. One in the second pass of an hour that the clocks repeat stays as it's
  written, but it's canceled and moved by its local day and time.
- DTEND gives each meeting the same elapsed length, even across a change of the clocks. An all-day
  event with no length lasts one day.

**The company's zone**
- `--zone` is used only for an UNTIL, EXDATE, RDATE or RECURRENCE-ID that's refused without it
  because its series is all-day or floating. That's read as what the zone's clocks then showed, or
  as that day. One that's written in that very zone is taken as it's written. The end of an added
  period is read like its start.
- The series stays all-day or floating. If the RECURRENCE-ID of a "this and future" edit of a
  floating series is read in the zone, the later meetings get that edit's start as a floating time.
- An UNTIL isn't refused for a meeting after a "this and future" cancellation, or after the one that
  shows that the series is cut short. It's then read as a local time, even with `--zone`, to say if
  a cancellation names such a meeting.
- A VTIMEZONE that `--zone` names, but that can't be read, has the calendar refused only where it's
  needed.

**The whole calendar is refused if it has**
- Broken syntax, text that isn't UTF-8, a second VCALENDAR, an event inside another component, or
  components nested over 32 deep. A line may end in several carriage returns, but can't have one
  inside it.
- An event in a time zone that's unknown, that has two definitions with different changes of the
  clocks, or that has a rule that changes them more than once a month.
- A time at midnight that's marked VALUE=DATE. At any other time of day, the mark is ignored.
- EXRULE on a series or an edit, RANGE=THISANDPRIOR, a rule part that isn't in RFC 5545, or a "this
  and future" edit with a rule or dates of its own.
- A METHOD other than PUBLISH or REQUEST, or a CALSCALE other than GREGORIAN, in any case. Both may
  be absent.
- Two versions of an event that differ, with neither newer.
- An end before its start.
- Without `--zone`, an exception whose time zone makes it unclear which meeting of an all-day or
  floating series it means.
- Without `--zone`, an UNTIL in UTC on an all-day or floating series, with a meeting so near it that
  the zone decides. With the option or without, it's read as a local time if it's that meeting's own
  time or 23:59:59, or for an all-day series if it's some zone's midnight, or the second before, and
  that's on the same day in UTC.
