"""What NOTES.md says that a series comes to, for compare.py. Nothing here is random or reads a calendar."""
from dataclasses import dataclass, field
from datetime import datetime
from typing import NamedTuple

from model import instant


class Meeting(NamedTuple):
    start: datetime
    clock: str
    minutes: int
    room: str
    guest: str


class Note(NamedTuple):
    """`line` is the one that it's about. With a `time`, it's only given in the stage that has that."""
    text: str
    line: str
    time: datetime | None = None


@dataclass(eq=False)
class Change:
    """One value of an EXDATE, or the newest version of an event with a RECURRENCE-ID, which is `line`.

    It names the meeting at `wall`, which for a bare date is that day at the series' starting time. It
    cancels unless it has a `replacement`. `dates` has its own RRULE, RDATE and EXDATE lines.
    """
    line: str
    wall: datetime
    is_bare_date: bool = False
    is_onward: bool = False
    is_newer: bool = False
    copies: int = 1
    replacement: Meeting | None = None
    dates: list[str] = field(default_factory=list)


@dataclass
class Series:
    """`shape` is "repeating", "one-off", "canceled" or "edits only", which has no main event.

    `rule_times` begins with the first meeting, `added` has each RDATE's start and minutes, and `main`
    has the main event's lines.
    """
    shape: str
    first: Meeting
    main: list[str]
    rule_times: list[datetime]
    added: list[tuple[datetime, int]] = field(default_factory=list)
    exdates: list[Change] = field(default_factory=list)
    events: list[Change] = field(default_factory=list)

    def instant(self, wall):
        return instant(wall, self.first.clock)


def originals(series):
    """Returns the main event's meetings in order, by their starts. Where the clocks skip an hour, two
    local times may be one instant, and so one meeting."""
    dates = [(wall, series.first.minutes) for wall in reversed(series.rule_times)] + series.added
    by_instant = {series.instant(wall): series.first._replace(start=wall, minutes=minutes) for wall, minutes in dates}
    return {meeting.start: meeting for _, meeting in sorted(by_instant.items())}


def names(series, change, wall):
    """A bare date names any meeting on its day."""
    if change.is_bare_date:
        return wall.date() == change.wall.date()
    return series.instant(wall) == series.instant(change.wall)


def goes_on_to(series, event, wall):
    return event.is_onward and series.instant(event.wall) < series.instant(wall)


def own_event(series, wall):
    """A newer event for one meeting decides that meeting alone."""
    own = [event for event in series.events if series.instant(event.wall) == series.instant(wall)]
    return max(own, key=lambda event: event.is_newer, default=None)


def is_canceled(series, wall):
    """Canceling wins over adding or moving, unless a newer version replaces the cancellation."""
    if any(names(series, exdate, wall) for exdate in series.exdates):
        return True
    for event in series.events:
        if event.replacement is None and (names(series, event, wall) or goes_on_to(series, event, wall)):
            is_own = series.instant(event.wall) == series.instant(wall)
            if not is_own or event is own_event(series, wall):
                return True
    return False


def edited(series, unedited, wall):
    """An edit replaces its meeting whole. A meeting with none gets the details of the last "this and
    future" edit before it, and its start and its length change only if that edit's own meeting's did."""
    if own := own_event(series, wall):
        return own.replacement
    earlier = [event for event in series.events if event.replacement and goes_on_to(series, event, wall)]
    if not earlier:
        return unedited[wall]
    edit = max(earlier, key=lambda event: series.instant(event.wall))
    keeps_length = edit.replacement.minutes == unedited[edit.wall].minutes
    return edit.replacement._replace(
        start=wall + (edit.replacement.start - edit.wall),
        minutes=unedited[wall].minutes if keeps_length else edit.replacement.minutes,
    )


def meetings_of(series):
    if series.shape == "canceled":
        return []
    unedited = originals(series)
    walls = [event.wall for event in series.events if event.replacement] if series.shape == "edits only" else unedited
    return [edited(series, unedited, wall) for wall in walls if not is_canceled(series, wall)]


def missed_cancellations(series):
    """Each EXDATE value or canceling event that names no meeting has a note, and so does each copy."""
    if series.shape == "edits only":
        return
    walls = originals(series)
    for change in series.exdates + series.events:
        if change.replacement is None and not any(names(series, change, wall) for wall in walls):
            text = f"The cancellation of {change.wall:%a %F} on line N matches no meeting of this series."
            yield from [Note(text, change.line, change.wall)] * change.copies


def canceled_edits(series):
    """Each edit whose own meeting is canceled has a note, and so does each copy. Once that meeting has a
    newer event, only a "this and future" edit still counts, and just one copy of it."""
    for event in series.events:
        if event.replacement and is_canceled(series, event.wall):
            copies = event.copies if event is own_event(series, event.wall) else int(event.is_onward)
            text = "The event on line N edits a canceled meeting, so that meeting was left out."
            yield from [Note(text, event.line, event.replacement.start)] * copies


def ignored_dates(series):
    """A rule or a date on an edit has a note, unless the edit is canceled, or the main event has it too."""
    for event in series.events:
        for line in event.dates:
            is_copied = series.shape != "edits only" and line in series.main
            if not is_copied and not is_canceled(series, event.wall):
                name = line.split(":")[0].split(";")[0]
                yield Note(f"The {name} on line N is on an edit of one meeting, and was ignored.", line)


def notes_of(series):
    if series.shape == "canceled":
        return []
    return [*missed_cancellations(series), *canceled_edits(series), *ignored_dates(series)]
