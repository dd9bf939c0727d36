"""Slow, plain versions of repeat rules and time zones, for compare.py.

They need nothing but Python. Where dateutil and time zone data are installed, compare.py checks
them against those too, so that they don't just share the program's reading of RFC 5545.
"""
from calendar import isleap, monthrange
from dataclasses import dataclass
from datetime import date, datetime, timedelta
from functools import cache
from itertools import count, groupby

DAYS = ["MO", "TU", "WE", "TH", "FR", "SA", "SU"]
WEEK = timedelta(weeks=1)
DAY = timedelta(days=1)
HOUR = timedelta(hours=1)
MINUTE = timedelta(minutes=1)


def is_nth(nth, index, size):
    return nth in (index + 1, index - size)


def repeats(rule, first):
    """Yields the times after `first` that match a rule with no COUNT or UNTIL."""
    parts = dict(part.split("=") for part in rule.split(";"))
    frequency, interval = parts["FREQ"], int(parts.get("INTERVAL", 1))
    week_start = DAYS.index(parts.get("WKST", "MO"))
    weekdays = [(int(day[:-2] or 0), DAYS.index(day[-2:])) for day in parts.get("BYDAY", "").split(",") if day]
    by = {
        name[2:]: sorted(set(map(int, values.split(","))))
        for name, values in parts.items() if name.startswith("BY") and name != "BYDAY"
    }

    if not (weekdays or "MONTHDAY" in by or "YEARDAY" in by):
        if frequency == "WEEKLY":
            weekdays = [(0, first.weekday())]
        if frequency in ("MONTHLY", "YEARLY"):
            by["MONTHDAY"] = [first.day]
        if frequency == "YEARLY":
            by.setdefault("MONTH", [first.month])

    def matches(day):
        if day.month not in by.get("MONTH", [day.month]):
            return False
        in_month = (day.day - 1, monthrange(day.year, day.month)[1])
        in_year = ((day - date(day.year, 1, 1)).days, 365 + isleap(day.year))
        year, week, _ = day.isocalendar()
        in_weeks = (week - 1, date(year, 12, 28).isocalendar()[1])
        for name, place in [("MONTHDAY", in_month), ("YEARDAY", in_year), ("WEEKNO", in_weeks)]:
            if name in by and not any(is_nth(nth, *place) for nth in by[name]):
                return False
        index, size = in_year if frequency == "YEARLY" and "MONTH" not in by else in_month
        same_weekday = range(index % 7, size, 7)
        return not weekdays or any(
            weekday == day.weekday() and (nth == 0 or is_nth(nth, same_weekday.index(index), len(same_weekday)))
            for nth, weekday in weekdays
        )

    def period(day):
        if frequency == "DAILY":
            return day.toordinal()
        if frequency == "WEEKLY":
            return (day.toordinal() - 1 - week_start) // 7
        return day.year * 12 + day.month if frequency == "MONTHLY" else day.year

    def periods():
        if frequency in ("HOURLY", "MINUTELY"):
            for n in count():
                wall = first + n * interval * (HOUR if frequency == "HOURLY" else HOUR / 60)
                minutes = by.get("MINUTE", [wall.minute]) if matches(wall.date()) else []
                yield wall.date(), [wall.replace(minute=minute) for minute in minutes]
        for number, days in groupby((date(first.year - 1, 12, 1) + n * DAY for n in count()), period):
            if (number - period(first)) % interval == 0:
                days = list(days)
                yield days[0], [
                    datetime(day.year, day.month, day.day, hour, first.minute)
                    for day in days if matches(day) for hour in by.get("HOUR", [first.hour])
                ]

    last_year = first.year
    for day, walls in periods():
        if day.year > last_year + 41:  # A fifth Monday in February can take 40 years to come round.
            return
        for index, wall in enumerate(walls):
            if wall > first and any(is_nth(nth, index, len(walls)) for nth in by.get("SETPOS", [index + 1])):
                last_year = wall.year
                yield wall


@dataclass(frozen=True)
class Change:
    """The clocks change on a month's nth Sunday at `hour`. The offsets are in hours ahead of UTC."""
    month: int
    nth: int
    hour: int
    before: float
    after: float

    @cache
    def wall(self, year):
        days = [datetime(year, self.month, n + 1, self.hour) for n in range(monthrange(year, self.month)[1])]
        return [day for day in days if day.weekday() == 6][self.nth - 1 if self.nth > 0 else self.nth]


# A zone is its two changes, in the order that a year has them.
IANA_ZONES = {
    "Europe/Berlin": (Change(3, -1, 2, 1, 2), Change(10, -1, 3, 2, 1)),
    "America/New_York": (Change(3, 2, 2, -5, -4), Change(11, 1, 2, -4, -5)),
    "Australia/Lord_Howe": (Change(4, 1, 2, 11, 10.5), Change(10, 1, 2, 10.5, 11)),
}

# The calendar defines these itself. The last has a name of IANA's, but other rules.
OWN_ZONES = {
    "Eastern Standard Time": IANA_ZONES["America/New_York"],
    "(UTC+10:30) Lord Howe": IANA_ZONES["Australia/Lord_Howe"],
    "Asia/Tokyo": (Change(5, 3, 1, -3.5, -2.5), Change(9, -2, 2, -2.5, -3.5)),
}
ZONES = IANA_ZONES | OWN_ZONES


def definition(zone):
    """Returns the lines of a zone's VTIMEZONE."""

    def offset(hours):
        return f"{int(hours):+03}{int(hours % 1 * 60):02}"

    lines = ["BEGIN:VTIMEZONE", f"TZID:{zone}"]
    for change in ZONES[zone]:
        name = "DAYLIGHT" if change.after > change.before else "STANDARD"
        lines += [
            f"BEGIN:{name}", f"DTSTART:{change.wall(1970):%Y%m%dT%H%M%S}",
            f"RRULE:FREQ=YEARLY;BYMONTH={change.month};BYDAY={change.nth}SU",
            f"TZOFFSETFROM:{offset(change.before)}", f"TZOFFSETTO:{offset(change.after)}", f"END:{name}",
        ]
    return lines + ["END:VTIMEZONE"]


def is_skipped(wall, zone):
    return any(
        timedelta() <= wall - change.wall(wall.year) < (change.after - change.before) * HOUR
        for change in ZONES.get(zone, [])
    )


def instant(wall, zone):
    """A time that the clocks skip or repeat has the offset from before the change."""
    if zone not in ZONES:
        return wall
    offset = ZONES[zone][0].before
    for change in ZONES[zone]:
        if wall >= change.wall(wall.year) + max(change.after - change.before, 0) * HOUR:
            offset = change.after
    return wall - offset * HOUR
