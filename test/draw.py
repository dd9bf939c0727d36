"""Draws random series for compare.py. It spells each one's events, and describes it to series_model.py."""
import re
from dataclasses import replace
from datetime import datetime

from model import DAY, DAYS, HOUR, MINUTE, WEEK, ZONES, instant, is_skipped, repeats
from series_model import Change, Meeting, Series, originals

try:
    from dateutil.rrule import rrulestr
except ImportError:
    rrulestr = None
    print("dateutil is missing, so model.py's rules aren't checked against it")

FORMAT = "%Y%m%dT%H%M%S"
END = datetime(2028, 7, 1)  # The day after --until.
CLOCKS = [*ZONES, "all day", "all day", "floating", "UTC"]
CANCELED = ["STATUS:CANCELLED"]

# "skip" is an EXDATE and "cancel" an event, "day" is by a bare date, and "onward" is "this and future".
KINDS = ["skip", "cancel", "edit"] * 3 + ["edit", "onward"] * 3 + ["skip day", "cancel day", "edit and skip"]
KINDS += ["cancel onward", "cancel onward from day"]


def starts_of(rule, first):
    """Lists a rule's times until well after the end date."""

    def enough_of(walls):
        starts = [first]
        for wall in walls:
            if wall > first:
                starts.append(wall)
            if len(starts) > 20 and wall > END + 20 * WEEK:
                break
        return starts

    starts = enough_of(repeats(rule, first))
    if rrulestr is not None:
        # dateutil takes seconds to find that a rule never matches, as it goes on to the year 9999.
        # The calendar repeats every 400 years, so it's asked about the same dates near that end.
        def moved(wall, years):
            return wall.replace(year=wall.year + years)

        years = 7600 if len(starts) == 1 else 0
        theirs = rrulestr(rule, dtstart=moved(first, years))
        assert starts == enough_of(moved(wall, -years) for wall in theirs), (rule, first)
    return starts


def random_rule(rng):
    """Leaves out what dateutil reads otherwise than RFC 5545: BYSETPOS in a first week that's
    partial, weekdays with and without numbers together, and week numbers around New Year."""

    def some(name, choices, most=3):
        return f";{name}=" + ",".join(map(str, rng.sample(choices, rng.randint(1, most))))

    weekdays = some("BYDAY", DAYS)
    numbered = some("BYDAY", [f"{n}{day}" for n in (1, 2, 5, -1, -2) for day in DAYS])
    month_days = some("BYMONTHDAY", [1, 8, 15, 28, -1, -8]) + rng.choice(["", ",31"])
    months = some("BYMONTH", range(1, 13), 6)
    positions = some("BYSETPOS", [1, 2, -1, -3])
    hours = some("BYHOUR", [1, 2, 9, 23])
    rule = rng.choice([
        f"HOURLY;INTERVAL={rng.choice([7, 25, 84])}" + rng.choice(["", weekdays, ";BYMINUTE=0,45"]),
        f"MINUTELY;INTERVAL={rng.choice([1000, 5040])}",
        f"DAILY;INTERVAL={rng.choice([1, 2, 7, 10])}" + rng.choice(["", weekdays, months, hours]),
        f"WEEKLY;INTERVAL={rng.choice([1, 1, 2, 3])};WKST={rng.choice(DAYS)}"
        + rng.choice(["", weekdays, weekdays + months, hours]),
        f"MONTHLY;INTERVAL={rng.choice([1, 1, 5])}"
        + rng.choice(["", numbered, month_days, weekdays + positions, weekdays + hours + positions]),
        "YEARLY" + rng.choice([
            "", months, numbered, months + numbered, month_days, weekdays + positions,
            some("BYYEARDAY", [1, 60, 366, -1, -306]), some("BYWEEKNO", [2, 20, 51, -3]) + weekdays,
        ]),
    ])
    return f"FREQ={rule}"


def written(wall, clock):
    """Spells a time, as it follows a property's name."""
    if clock in ZONES:
        return f';TZID="{clock}":{wall:{FORMAT}}' if ":" in clock else f";TZID={clock}:{wall:{FORMAT}}"
    if clock == "all day":
        return f";VALUE=DATE:{wall:%Y%m%d}"
    return f":{wall:{FORMAT}}" + "Z" * (clock == "UTC")


def versions(rng, head, body, other_body):
    """Returns an event, and now and then a copy of it, or an older version that says otherwise."""
    newest = head + body + ["SEQUENCE:10", "DTSTAMP:20260201T000000Z"]
    return rng.choice([[head + body]] * 5 + [
        [newest, newest[::-1]],
        [newest, head + other_body + ["SEQUENCE:9", "DTSTAMP:20260301T000000Z"]],
        [newest, head + other_body + ["SEQUENCE:10", "DTSTAMP:20260101T000000Z"]],
    ])


def is_outdated(event):
    return "SEQUENCE:9" in event or "DTSTAMP:20260101T000000Z" in event


class Drawing:
    """One random series. `events` has the lines of each of its events, and `series` what they say."""

    def __init__(self, rng, uid, company):
        self.rng, self.uid, self.company = rng, f"UID:{uid}", company
        self.clock = rng.choice(CLOCKS)
        self.is_all_day = self.clock == "all day"
        self.shape = rng.choice(["repeating"] * 12 + ["one-off", "canceled", "edits only"])
        self.lengths = [1440, 2880, 4320] if self.is_all_day else [30, 480, 45]
        self.events = []

        self.first = self.draw_first()
        self.main = self.described(self.first, self.local)
        self.series = Series(self.shape, self.first, self.main, [self.first.start])
        if self.shape != "one-off":
            self.add_rule()
            self.add_dates()
            self.starts = list(originals(self.series))
            self.add_exceptions()
            self.add_missed_cancellations()
        self.add_main()

    def local(self, wall):
        return written(wall, self.clock)

    def local_or_utc(self, wall):
        if self.clock in ZONES and self.rng.random() < 0.5:
            return written(instant(wall, self.clock), "UTC")
        return self.local(wall)

    def named(self, wall, hours=range(24), may_have_tzid=True):
        """Spells a meeting's time, perhaps in a way that only the company's zone makes clear."""
        rng, company = self.rng, self.company
        shown = wall + (rng.choice(hours) * HOUR + 17 * MINUTE) * self.is_all_day
        if company and self.clock in ("all day", "floating") and not is_skipped(shown, company) and rng.random() < 0.5:
            in_utc = instant(shown, company)
            with_tzid = [written(shown, company), f";TZID=Etc/GMT+7:{in_utc - 7 * HOUR:{FORMAT}}"]
            # With no main event, a TZID would put the series in that zone.
            return rng.choice([written(in_utc, "UTC")] + with_tzid * (may_have_tzid and self.shape != "edits only"))
        return self.local_or_utc(wall)

    def described(self, meeting, spell):
        wall, clock, minutes, room, guest = meeting
        duration = f"DURATION:P{minutes // 1440}D" if self.is_all_day else f"DURATION:PT{minutes}M"
        end = written(instant(wall, clock) + minutes * MINUTE, "UTC" if clock in ZONES else clock)
        start = self.local(wall) if is_skipped(wall, clock) else spell(wall)
        return [f"DTSTART{start}", self.rng.choice([duration, f"DTEND{end}"]), f"LOCATION:{room}", f"ATTENDEE:{guest}"]

    def change(self, name, wall, is_bare_date=False, is_onward=False):
        """Spells an EXDATE or a RECURRENCE-ID for the meeting at `wall`, or for its day."""
        value = written(wall, "all day") if is_bare_date else self.named(wall)
        named = datetime.combine(wall.date(), self.first.start.time()) if is_bare_date else wall
        return Change(name + ";RANGE=THISANDFUTURE" * is_onward + value, named, is_bare_date, is_onward)

    def add_exdate(self, change):
        self.main.append(change.line)
        self.series.exdates.append(change)

    def add_event(self, change, body, older_body):
        its_versions = versions(self.rng, [self.uid, change.line, *change.dates], body, older_body)
        change.copies = sum(not is_outdated(event) for event in its_versions)
        self.events += its_versions
        self.series.events.append(change)

    def draw_first(self):
        rng = self.rng
        start = datetime(2026, 1, 1) + rng.randrange(1500 if self.shape == "one-off" else 950) * DAY
        if not self.is_all_day:
            start += rng.choice([0, 1, 2, 9, 23]) * HOUR + rng.choice([0, 30]) * MINUTE
        return Meeting(start, self.clock, rng.choice(self.lengths[:2]), "Oak", "ann")

    def add_rule(self):
        rng, clock = self.rng, self.clock
        rule = random_rule(rng)
        while self.is_all_day and re.search("HOUR|MINUTE", rule):
            rule = random_rule(rng)
        times = starts_of(rule, self.first.start)
        keep = rng.randint(1, len(times))
        if clock in ("all day", "floating"):
            until = self.named(times[keep - 1], hours=[12], may_have_tzid=False)
        else:
            until = written(instant(times[keep - 1], clock), "UTC")
        ending = rng.choice(["", f";COUNT={keep}", f";UNTIL={until.split(':')[-1]}"])
        self.main.append(f"RRULE:{rule}{ending}")
        self.series.rule_times = times[:keep] if ending else times
        self.has_end = bool(ending)

        # An UNTIL that "this and future" events put out of reach isn't read in the company's zone.
        self.may_go_onward = not (clock == "floating" and ending.endswith("Z"))

    def add_dates(self):
        rng, usual = self.rng, self.first.minutes
        for days in rng.sample(range(-30, 400), rng.choice([0, 0, 2])):
            wall = self.first.start + days * DAY + (0 if self.is_all_day else 12) * HOUR
            minutes = usual if self.is_all_day else rng.choice([usual, 15])
            self.main.append(f"RDATE{self.named(wall)}" if minutes == usual else f"RDATE;VALUE=PERIOD{self.local(wall)}/PT15M")
            self.series.added.append((wall, minutes))

    def add_exceptions(self):
        rng, count = self.rng, len(self.starts) - 1
        kinds = [kind for kind in KINDS if self.may_go_onward or "onward" not in kind]
        if self.shape == "edits only":
            kinds = ["edit", "edit", "cancel"]

        chosen = [self.starts[index] for index in sorted(rng.sample(range(count), min(count, rng.choice([0, 2, 8]))))]
        for wall in chosen:
            kind = rng.choice(kinds)
            if "cancel" in kind and sum(other.date() == wall.date() for other in chosen) > 1:
                kind = kind.replace(" from", "").replace(" day", "")  # Or it could tie with another, and be refused.
            self.add_exception(wall, kind)

    def add_exception(self, wall, kind):
        change = self.change("RECURRENCE-ID", wall, "day" in kind, "onward" in kind)
        is_wide = change.is_onward or kind == "cancel day"
        then = self.rng.choice(["", "edit", "cancel"]) if is_wide and change.wall == wall else ""
        if "skip" in kind:
            self.add_exdate(replace(change, line=change.line.replace("RECURRENCE-ID", "EXDATE")))
        if "cancel" in kind:
            self.add_event(change, CANCELED, self.described(self.first._replace(start=wall), self.local))
        if "edit" in kind or kind == "onward":
            self.add_edit(change)

        # A newer event for this one meeting leaves the others as the wide one had them.
        newer = replace(self.change("RECURRENCE-ID", wall), is_newer=True)
        if then == "edit":
            newer.replacement = self.first._replace(start=wall, room="Ash", guest="cy")
        if then:
            body = self.described(newer.replacement, self.local) if newer.replacement else CANCELED
            self.events.append([self.uid, newer.line, "SEQUENCE:11", *body])
            self.series.events.append(newer)

    def add_edit(self, change):
        rng = self.rng
        change.replacement = self.first._replace(
            start=change.wall + rng.choice([0, 0, -24, 168] + ([48, -1008] if self.is_all_day else [3, -1000])) * HOUR,
            minutes=rng.choice([self.first.minutes, self.lengths[2]]),
            room=rng.choice(["Oak", "Elm"]),
            guest=rng.choice(["ann", "ann", "bo"]),
        )
        if not change.is_onward and rng.random() < 0.3:
            own = [
                "RRULE:FREQ=DAILY;COUNT=999",
                f"RDATE{self.local(change.wall + 500 * DAY)}",
                f"EXDATE;X-A=b{self.local(self.first.start)}",
            ]
            copied = [line for line in self.main if re.match("RRULE|RDATE|EXDATE", line)]
            change.dates = rng.sample(own + copied, 2)

        # Only a main event says which zone UTC stands for.
        spell = self.local if self.shape == "edits only" else self.local_or_utc
        self.add_event(change, self.described(change.replacement, spell), CANCELED)

    def add_missed_cancellations(self):
        """These name a time or a day that has no meeting."""
        rng, starts = self.rng, self.starts
        near = sorted({wall + days * DAY for wall in starts for days in (-1, 0, 1)})
        for wall in {wall.date(): wall for wall in rng.sample(near, rng.choice([0, 0, 3]))}.values():
            is_free = all(other.date() != wall.date() for other in starts) and (self.has_end or wall < starts[-1])
            if self.is_all_day and not is_free:
                continue
            by_day = self.is_all_day or (is_free and self.shape != "edits only" and rng.random() < 0.5)
            wall += (0 if by_day else 7) * MINUTE
            kind = rng.choice(["skip"] * 4 + ["cancel"] * 3 + ["cancel onward"] * self.may_go_onward)
            if kind == "skip":
                self.add_exdate(self.change("EXDATE", wall, by_day))
            else:
                self.add_event(self.change("RECURRENCE-ID", wall, by_day, "onward" in kind), CANCELED, CANCELED)

    def add_main(self):
        rng, main = self.rng, self.main
        if self.shape == "one-off":
            self.events += versions(rng, [self.uid], main, main + CANCELED)
        elif self.shape == "canceled":
            self.events += versions(rng, [self.uid], main + CANCELED, main)
        elif self.shape == "repeating":
            older = rng.choice([main + CANCELED, main + [f"EXDATE{self.local(self.first.start)}"]])
            self.events += versions(rng, [self.uid], main, older)
