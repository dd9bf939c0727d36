#!/usr/bin/env python3
"""Converts random calendars, and checks the result against plain models.

draw.py draws the series, series_model.py says what they should come to, and model.py has the rules and zones.

Usage: compare.py [NUMBER_OF_CALENDARS]
"""
import os
import random
import re
import subprocess
import sys
from collections import Counter
from concurrent.futures import ProcessPoolExecutor
from dataclasses import dataclass
from datetime import datetime, timedelta
from itertools import islice
from typing import NamedTuple

from draw import END, FORMAT, Drawing, is_outdated
from model import DAY, IANA_ZONES, MINUTE, OWN_ZONES, WEEK, ZONES, definition, instant
from series_model import Meeting, Note, meetings_of, notes_of


def check_zones():
    try:
        from zoneinfo import ZoneInfo

        known = {name: ZoneInfo(name) for name in IANA_ZONES}
    except (ImportError, KeyError):
        print("time zone data is missing, so model.py's zones aren't checked against it")
        return

    for name, zone in known.items():
        for n in range(4 * 365 * 48):
            wall = datetime(2026, 1, 1) + timedelta(minutes=30 * n)
            assert instant(wall, name) == wall - wall.replace(tzinfo=zone).utcoffset(), (name, wall)


class Case(NamedTuple):
    """A series' events, and the model's meetings and notes, until well after the end date."""
    events: list[list[str]]
    meetings: list[Meeting]
    notes: list[Note]
    is_one_off: bool


def random_case(rng, uid, company):
    drawn = Drawing(rng, uid, company)
    return Case(drawn.events, meetings_of(drawn.series), notes_of(drawn.series), drawn.shape == "one-off")


def read_time(parameters, value):
    if parameters == ";VALUE=DATE":
        return datetime.strptime(value, "%Y%m%d"), "all day"
    if value.endswith("Z"):
        assert not parameters
        return datetime.strptime(value, FORMAT + "Z"), "UTC"
    return datetime.strptime(value, FORMAT), parameters.removeprefix(";TZID=").strip('"') or "floating"


def read_plain(text):
    """Reads a calendar as the new tool would, and returns each old UID's runs of meetings."""
    runs, uids = {}, set()
    for body in re.findall(r"BEGIN:VEVENT\n(.*?)END:VEVENT", text, re.S):
        lines = re.findall(r'^([A-Z-]+)((?:"[^"]*"|[^:"])*):(.*)$', body, re.M)
        values = {name: value for name, _, value in lines}
        parameters = {name: given for name, given, _ in lines}
        assert len(values) == len(body.splitlines()), body
        assert set(values) <= {
            "UID", "DTSTART", "DTEND", "DURATION", "RRULE", "LOCATION", "ATTENDEE", "SEQUENCE", "DTSTAMP",
        }, body
        assert values["UID"] not in uids, body
        uids.add(values["UID"])

        start, clock = read_time(parameters["DTSTART"], values["DTSTART"])
        if "DTEND" in values:
            end, end_clock = read_time(parameters["DTEND"], values["DTEND"])
            assert end_clock == clock, body
            minutes = (instant(end, clock) - instant(start, clock)) / MINUTE
        else:
            hours, rest = re.fullmatch(r"PT(\d+)H(\d+)M0S", values["DURATION"]).groups()
            minutes = int(hours) * 60 + int(rest)

        rule = values.get("RRULE", "FREQ=WEEKLY;COUNT=1")
        interval, count = re.fullmatch(r"FREQ=WEEKLY(?:;INTERVAL=([2-5]))?;COUNT=(\d+)", rule).groups("1")
        runs.setdefault(values["UID"].split("-")[0], []).append([
            Meeting(start + n * int(interval) * WEEK, clock, minutes, values["LOCATION"], values["ATTENDEE"])
            for n in range(int(count))
        ])

    return runs


def read_notes(section, lines):
    """Returns a series' notes on lines of the old calendar. An event stands for its RECURRENCE-ID."""
    notes, numbers = [], []
    for before, number, after in re.findall(r"^  (The (?!event).* on line |The event on line (?=\d+ edits))(\d+)(.*)$", section, re.M):
        at = int(number) - 1
        begin = next(n for n in range(at, 0, -1) if lines[n] == "BEGIN:VEVENT")
        event = lines[begin:lines.index("END:VEVENT", at)]
        assert not is_outdated(event), section
        about = next(line for line in event if line.startswith("RECURRENCE-ID")) if at == begin else lines[at]
        notes.append((f"{before}N{after}", about))
        numbers.append(at)

    assert numbers == sorted(set(numbers)), section
    return notes


@dataclass(frozen=True)
class Converted:
    """What the program printed. The verdicts and the sections of the report are by old UID."""
    calendar: str
    report: str

    def verdicts(self):
        return dict(re.findall(r"^Untitled \(UID (\w+)\): (.*)$", self.report, re.M))

    def sections(self):
        return dict(re.findall(r"^Untitled \(UID (\w+)\): .*\n((?:  .*\n)*)", self.report, re.M))


def convert(seed, lines, options):
    path = f"old-{os.getpid()}.ics"
    with open(path, "w") as file:
        file.write("\n".join(lines) + "\n")
    done = subprocess.run([os.environ["PROGRAM"], path, *options], capture_output=True, text=True)
    assert done.returncode == 0, (seed, options, done.stderr)
    return Converted(done.stdout, done.stderr)


def read_results(seed, done, series, lines):
    """Yields each series' UID, and its runs, its verdict, its section and the notes on lines in that."""
    all_runs, verdicts, sections = read_plain(done.calendar), done.verdicts(), done.sections()
    assert set(all_runs) <= set(series), seed
    for uid in series:
        section = sections.get(uid, "")
        yield uid, all_runs.get(uid, []), verdicts.get(uid), section, sorted(read_notes(section, lines))


def check_stage(seed, options, series, lines, first, last):
    """Checks the stage from `first` to `last`, and returns its meetings and its UIDs."""
    stage = (seed, first, last)
    done = convert(seed, lines, options + [f"--from={first:%F}", f"--until={last:%F}"])
    uids = re.findall(r"^UID:(.*)$", done.calendar, re.M)

    left_out, all_found = 0, Counter()
    for uid, runs, reported_verdict, section, reported_notes in read_results(stage, done, series, lines):
        its_events, meetings, notes, _ = series[uid]
        earlier = sorted(meeting for meeting in meetings if meeting.start < first)
        later = sorted(meeting for meeting in meetings if meeting.start >= last + DAY)
        found = Counter(meeting for run in runs for meeting in run)
        assert found == Counter(meeting for meeting in meetings if first <= meeting.start < last + DAY), (stage, its_events)
        left_out += len(earlier)
        all_found.update((uid, meeting) for meeting in found.elements())

        starts = [run[0].start for run in runs]
        dated = [f"{uid}-{start:%Y%m%d}" for start in starts]
        numbered = [f"{name}-{dated[:at + 1].count(name)}".removesuffix("-1") for at, name in enumerate(dated)]
        is_whole = len(runs) == 1 and not earlier and not later
        assert starts == sorted(starts), (stage, uid)
        assert [new for new in uids if new.split("-")[0] == uid] == ([uid] if is_whole else numbered), (stage, uid)

        stage_notes = [
            f"  The meeting of {wall:%a %F} is still under way on {first:%F}, and was left out."
            for wall, clock, minutes, *_ in earlier if instant(wall, clock) + minutes * MINUTE > instant(first, clock)
        ] + [f"  It next meets on {meeting.start:%a %F}." for meeting in later[:1]]
        due = [(note, line) for note, line, wall in notes if wall and first <= wall < last + DAY]
        has_ended = earlier and not runs and not later
        if not its_events or (has_ended and not stage_notes and not due):
            assert reported_verdict is None, (stage, uid)
            continue

        assert reported_notes == sorted(due + [(note, line) for note, line, wall in notes if not wall]), (stage, uid)
        rest = section.splitlines()[len(runs):]
        assert rest == stage_notes + [line for line in rest if " on line " in line], (stage, section, stage_notes)

        words = {"began earlier": earlier, "broken up": runs[1:], "cut short": later, "with no meeting in this stage": not runs}
        verdict = ", ".join(word for word, holds in words.items() if holds) or "kept whole"
        verdict = "canceled" if not meetings else "ended earlier" if has_ended else verdict
        assert ("kept whole" if reported_verdict is None else reported_verdict) == verdict, (stage, uid)

    assert done.report.splitlines()[2] == f"Left out before {first:%F}: {left_out:,} meeting{'s' * (left_out != 1)}.", stage
    return all_found, set(uids)


def check_stages(seed, rng, options, series, lines):
    """Two stages that follow each other have the meetings of one that spans both, and share no UID."""
    first, split, last = sorted(END - days * DAY for days in rng.sample(range(1, 950), 3))
    one, its_uids = check_stage(seed, options, series, lines, first, split)
    other, other_uids = check_stage(seed, options, series, lines, split + DAY, last)
    both, _ = check_stage(seed, options, series, lines, first, last)
    assert one + other == both and not its_uids & other_uids, seed


def check_drop(seed, rng, options, lines):
    """Scatters properties over the events. Dropping them gives what blank lines in their place do,
    and dropping those that cancel meetings or order versions only takes away their lines."""
    noise = ["STATUS:CONFIRMED", "status:TENTATIVE", "X-TAG:1", 'x-tag;X-A="b:c":2', "LOCATION-TYPE:Hall"]
    noisy, blank = [], []
    for line in lines:
        before = rng.choices(noise, k=rng.randrange(3)) if line == "END:VEVENT" else []
        noisy += before + [line]
        blank += [""] * len(before) + [line]

    drops = [f"--drop={name}" for name in ["Status", "X-TAG", "location-type", "SEQUENCE", "DTSTAMP"]]
    for stage in [], [f"--from={END - rng.randrange(1, 950) * DAY:%F}"]:
        plain = convert(seed, blank, options + stage)
        wanted = re.sub(r"^(SEQUENCE|DTSTAMP):.*\n", "", plain.calendar, flags=re.M)
        assert convert(seed, noisy, options + stage + drops) == Converted(wanted, plain.report), (seed, stage)


def check(seed):
    rng = random.Random(seed)
    company = rng.choice(list(ZONES)) if seed % 2 else None
    series = {f"s{n}": random_case(rng, f"s{n}", company) for n in range(100)}
    events = [event for case in series.values() for event in case.events]
    rng.shuffle(events)
    zones = [line for zone in OWN_ZONES for line in definition(zone)]
    body = [line for event in events for line in ["BEGIN:VEVENT", *event, "END:VEVENT"]]
    lines = ["BEGIN:VCALENDAR", *zones, *body, "END:VCALENDAR"]

    max_interval = rng.choice([1, 5])
    options = [f"--max-interval={max_interval}"] + [f"--zone={company}"] * bool(company)
    whole = options + ["--until=2028-06-30"]
    done = convert(seed, lines, whole)
    if not company:
        assert convert(seed, lines, whole + [f"--zone={rng.choice(list(ZONES))}"]) == done, seed
    assert max_interval > 1 or "INTERVAL" not in done.calendar, seed
    assert "\n".join(zones) + "\n" in done.calendar, seed

    for uid, runs, verdict, _, reported in read_results(seed, done, series, lines):
        its_events, meetings, notes, is_one_off = series[uid]
        wanted = Counter(meeting for meeting in meetings if is_one_off or meeting.start < END)
        found = Counter(meeting for run in runs for meeting in run)
        assert found == wanted, (seed, its_events, list(islice(wanted - found, 3)), list(islice(found - wanted, 3)))

        verdict = verdict or ""
        assert ("broken up" in verdict) == (len(runs) > 1), (seed, uid)
        assert ("cut short" in verdict) == (sum(wanted.values()) < len(meetings)), (seed, uid)
        assert reported == sorted((text, line) for text, line, time in notes if not time or time < END), (seed, uid, reported, notes)

        if max_interval == 1:
            last_meetings = {run[-1] for run in runs}
            for wall, *rest in (run[0] for run in runs):
                week_before = (wall - WEEK, *rest)
                is_doubled = wanted[week_before] > 1 or wanted[(wall, *rest)] > 1
                assert week_before not in last_meetings or is_doubled, (seed, uid, "two runs could be one")

    check_stages(seed, rng, options, series, lines)
    check_drop(seed, rng, whole, lines)


if __name__ == "__main__":
    check_zones()
    with ProcessPoolExecutor(max_workers=4) as pool:
        list(pool.map(check, range(int(sys.argv[1]) if len(sys.argv) > 1 else 12)))
