#!/usr/bin/env python3
"""Converts random calendars, and checks the result against the plain rules and zones of model.py.

Usage: compare.py [NUMBER_OF_CALENDARS]
"""
import os
import random
import re
import subprocess
import sys
from collections import Counter
from datetime import datetime, timedelta
from itertools import islice

from model import DAYS, IANA_ZONES, ZONES, instant, repeats

try:
    from dateutil.rrule import rrulestr
except ImportError:
    rrulestr = None
    print("dateutil is missing, so model.py's rules aren't checked against it")

FORMAT = "%Y%m%dT%H%M%S"
END = datetime(2028, 7, 1)  # The day after --until.
WEEK = timedelta(weeks=1)


def check_zones():
    try:
        from zoneinfo import ZoneInfo

        known = {name: ZoneInfo(name) for name in IANA_ZONES}
    except (ImportError, KeyError):
        print("time zone data is missing, so model.py's zones aren't checked against it")
        return

    for name, zone in known.items():
        for n in range(4 * 365 * 48):
            wall = datetime(2026, 1, 1) + timedelta(minutes=30 * n)
            assert instant(wall, name) == wall - wall.replace(tzinfo=zone).utcoffset(), (name, wall)


def starts_of(rule, first):
    """Lists a rule's times until well after the end date."""

    def enough_of(walls):
        starts = [first]
        for wall in walls:
            if wall > first:
                starts.append(wall)
            if len(starts) > 20 and wall > END + 20 * WEEK:
                break
        return starts

    starts = enough_of(repeats(rule, first))
    assert rrulestr is None or starts == enough_of(rrulestr(rule, dtstart=first)), (rule, first)
    return starts


def random_rule(rng):
    """Leaves out what dateutil reads otherwise than RFC 5545: BYSETPOS in a first week that's
    partial, weekdays with and without numbers together, and week numbers around New Year."""

    def some(name, choices, most=3):
        return f";{name}=" + ",".join(map(str, rng.sample(choices, rng.randint(1, most))))

    weekdays = some("BYDAY", DAYS)
    numbered = some("BYDAY", [f"{n}{day}" for n in (1, 2, 5, -1, -2) for day in DAYS])
    month_days = some("BYMONTHDAY", [1, 8, 15, 28, -1, -8]) + rng.choice(["", ",31"])
    months = some("BYMONTH", range(1, 13), 6)
    positions = some("BYSETPOS", [1, 2, -1, -3])
    hours = some("BYHOUR", [1, 2, 9, 23])
    rule = rng.choice([
        f"HOURLY;INTERVAL={rng.choice([7, 25, 84])}" + rng.choice(["", weekdays, ";BYMINUTE=0,45"]),
        f"MINUTELY;INTERVAL={rng.choice([1000, 5040])}",
        f"DAILY;INTERVAL={rng.choice([1, 2, 7, 10])}" + rng.choice(["", weekdays, months, hours]),
        f"WEEKLY;INTERVAL={rng.choice([1, 1, 2, 3])};WKST={rng.choice(DAYS)}"
        + rng.choice(["", weekdays, weekdays + months, hours]),
        f"MONTHLY;INTERVAL={rng.choice([1, 1, 5])}"
        + rng.choice(["", numbered, month_days, weekdays + positions, weekdays + hours + positions]),
        "YEARLY" + rng.choice([
            "", months, numbered, months + numbered, month_days, weekdays + positions,
            some("BYYEARDAY", [1, 60, 366, -1, -306]), some("BYWEEKNO", [2, 20, 51, -3]) + weekdays,
        ]),
    ])
    return f"FREQ={rule}"


def random_series(rng, uid):
    """Returns the events of a series, and all of its meetings until well after the end date."""
    zone = rng.choice(list(ZONES))

    def local(wall):
        return f";TZID={zone}:{wall:{FORMAT}}"

    def named(wall):
        return rng.choice([local(wall), f":{instant(wall, zone):{FORMAT}}Z"])

    first = datetime(2026, 1, 1, rng.choice([0, 1, 2, 9, 23]), rng.choice([0, 30]))
    first += timedelta(days=rng.randrange(950))
    rule = random_rule(rng)
    starts = starts_of(rule, first)
    keep = rng.randint(1, len(starts))
    ending = rng.choice(["", f";COUNT={keep}", f";UNTIL={instant(starts[keep - 1], zone):{FORMAT}}Z"])
    starts = starts[:keep] if ending else starts
    added = [first + timedelta(days=rng.randrange(-30, 400), hours=12) for _ in range(rng.choice([0, 0, 2]))]

    # Where the clocks skip an hour, two local times may be one instant, and so one meeting.
    by_instant = {instant(wall, zone): wall for wall in reversed(starts)}
    by_instant.update({instant(wall, zone): wall for wall in added})
    starts = sorted(by_instant.values())

    minutes = rng.choice([30, 480])
    main = [f"UID:{uid}", f"DTSTART{local(first)}", f"RRULE:{rule}{ending}", "LOCATION:Oak", "ATTENDEE:ann"]
    main.append(rng.choice([
        f"DURATION:PT{minutes}M", f"DTEND:{instant(first, zone) + timedelta(minutes=minutes):{FORMAT}}Z",
    ]))
    main += [f"RDATE{local(wall)}" for wall in added]
    events = [main]
    meetings = {wall: (wall, zone, minutes, "Oak", "ann") for wall in starts}
    chosen = sorted(rng.sample(starts[:-1], min(len(starts) - 1, rng.choice([0, 2, 8]))))
    for wall in chosen:
        kind = rng.choice(["skip", "cancel", "edit", "edit", "onward"])
        if kind == "skip":
            main.append(f"EXDATE{named(wall)}")
            del meetings[wall]
        elif kind == "cancel":
            events.append([f"UID:{uid}", f"RECURRENCE-ID{named(wall)}", "STATUS:CANCELLED"])
            del meetings[wall]
        else:
            shift = timedelta(hours=rng.choice([0, 0, 3, -24, 168, -1000]))
            details = (rng.choice([minutes, 45]), rng.choice(["Oak", "Elm"]), rng.choice(["ann", "ann", "bo"]))
            which = f";RANGE=THISANDFUTURE{local(wall)}" if kind == "onward" else named(wall)
            events.append([
                f"UID:{uid}", f"RECURRENCE-ID{which}", f"DTSTART{local(wall + shift)}",
                f"DURATION:PT{details[0]}M", f"LOCATION:{details[1]}", f"ATTENDEE:{details[2]}",
            ])
            for later in starts if kind == "onward" else [wall]:
                if later >= wall:
                    meetings[later] = (later + shift, zone, *details)

    return events, list(meetings.values())


def read_plain(text):
    """Reads a calendar as the new tool would, and returns each old UID's runs of meetings."""
    runs, uids = {}, set()
    for body in re.findall(r"BEGIN:VEVENT\n(.*?)END:VEVENT", text, re.S):
        lines = re.findall(r"^([A-Z-]+)(?:;TZID=(.*?))?:(.*)$", body, re.M)
        values = {name: value for name, _, value in lines}
        zones = {name: zone for name, zone, _ in lines}
        assert len(values) == len(body.splitlines()), body
        assert set(values) <= {"UID", "DTSTART", "DTEND", "DURATION", "RRULE", "LOCATION", "ATTENDEE"}, body
        assert values["UID"] not in uids, body
        uids.add(values["UID"])

        start, zone = datetime.strptime(values["DTSTART"], FORMAT), zones["DTSTART"]
        if "DTEND" in values:
            end = datetime.strptime(values["DTEND"].rstrip("Z"), FORMAT)
            end = instant(end, zones["DTEND"]) if zones["DTEND"] else end
            minutes = (end - instant(start, zone)) / timedelta(minutes=1)
        else:
            hours, rest = re.fullmatch(r"PT(\d+)H(\d+)M0S", values["DURATION"]).groups()
            minutes = int(hours) * 60 + int(rest)

        rule = values.get("RRULE", "FREQ=WEEKLY;COUNT=1")
        interval, count = re.fullmatch(r"FREQ=WEEKLY(?:;INTERVAL=([2-5]))?;COUNT=(\d+)", rule).groups("1")
        runs.setdefault(values["UID"].split("-")[0], []).append([
            (start + n * int(interval) * WEEK, zone, minutes, values["LOCATION"], values["ATTENDEE"])
            for n in range(int(count))
        ])

    return runs


def check(seed):
    rng = random.Random(seed)
    series = {f"s{n}": random_series(rng, f"s{n}") for n in range(40)}
    events = [event for its_events, _ in series.values() for event in its_events]
    rng.shuffle(events)
    with open("old.ics", "w") as file:
        body = "".join("BEGIN:VEVENT\n" + "\n".join(event) + "\nEND:VEVENT\n" for event in events)
        file.write(f"BEGIN:VCALENDAR\n{body}END:VCALENDAR\n")

    max_interval = rng.choice([1, 5])
    command = [os.environ["PROGRAM"], "old.ics", "--until=2028-06-30", f"--max-interval={max_interval}"]
    done = subprocess.run(command, capture_output=True, text=True)
    assert done.returncode == 0, (seed, done.stderr)
    assert max_interval > 1 or "INTERVAL" not in done.stdout, seed
    all_runs = read_plain(done.stdout)
    assert set(all_runs) <= set(series), seed
    verdicts = dict(re.findall(r"^Untitled \(UID (\w+)\): (.*)$", done.stderr, re.M))

    for uid, (its_events, meetings) in series.items():
        runs = all_runs.get(uid, [])
        wanted = Counter(meeting for meeting in meetings if meeting[0] < END)
        found = Counter(meeting for run in runs for meeting in run)
        assert found == wanted, (seed, its_events, list(islice(wanted - found, 3)), list(islice(found - wanted, 3)))

        verdict = verdicts.get(uid, "")
        assert ("broken up" in verdict) == (len(runs) > 1), (seed, uid)
        assert ("cut short" in verdict) == any(meeting[0] >= END for meeting in meetings), (seed, uid)

        if max_interval == 1:
            last_meetings = {run[-1] for run in runs}
            for wall, *rest in (run[0] for run in runs):
                week_before = (wall - WEEK, *rest)
                is_doubled = wanted[week_before] > 1 or wanted[(wall, *rest)] > 1
                assert week_before not in last_meetings or is_doubled, (seed, uid, "two runs could be one")


check_zones()
for seed in range(int(sys.argv[1]) if len(sys.argv) > 1 else 8):
    check(seed)
