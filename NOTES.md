# Notes

## Open questions about the spec
- **Does the new tool know "every 2 weeks"?** The spec says "plain weekly", but also "evenly
  spaced". A tool that ignored an interval would invent meetings, so a series repeats every week
  unless `--max-interval` allows more.
- **Which file format?** The spec names none. Both calendars are iCalendar (RFC 5545).
- **What of a one-off appointment after the end date?** The spec only cuts series, so it's kept.
- **May two old events share a new series?** They don't, even if they look alike, since each has
  its own identity and its own entry in the report.

## Rules that must always hold
1. Up to the end date, no meeting is lost, doubled or invented.
2. Every meeting keeps its local time, its length, its room, its guests and its other details.
3. A canceled meeting never comes back.
4. The new calendar has only plain weekly series and single events. Meetings share a series only
   when they're evenly spaced and their details agree.
5. As many meetings as possible stay in series.
6. The report names every series that was broken up or cut short.
7. The old calendar is never changed, and one that can't be understood is refused, not guessed at.
