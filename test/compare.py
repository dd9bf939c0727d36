#!/usr/bin/env python3
"""Converts random calendars, and checks the result against the plain rules and zones of model.py.

Usage: compare.py [NUMBER_OF_CALENDARS]
"""
import os
import random
import re
import subprocess
import sys
from collections import Counter
from dataclasses import dataclass
from datetime import datetime, timedelta
from itertools import islice

from model import DAY, DAYS, HOUR, IANA_ZONES, OWN_ZONES, ZONES, definition, instant, is_skipped, repeats

try:
    from dateutil.rrule import rrulestr
except ImportError:
    rrulestr = None
    print("dateutil is missing, so model.py's rules aren't checked against it")

FORMAT = "%Y%m%dT%H%M%S"
END = datetime(2028, 7, 1)  # The day after --until.
WEEK = timedelta(weeks=1)
MINUTE = timedelta(minutes=1)
CLOCKS = [*ZONES, "all day", "all day", "floating", "UTC"]


def check_zones():
    try:
        from zoneinfo import ZoneInfo

        known = {name: ZoneInfo(name) for name in IANA_ZONES}
    except (ImportError, KeyError):
        print("time zone data is missing, so model.py's zones aren't checked against it")
        return

    for name, zone in known.items():
        for n in range(4 * 365 * 48):
            wall = datetime(2026, 1, 1) + timedelta(minutes=30 * n)
            assert instant(wall, name) == wall - wall.replace(tzinfo=zone).utcoffset(), (name, wall)


def starts_of(rule, first):
    """Lists a rule's times until well after the end date."""

    def enough_of(walls):
        starts = [first]
        for wall in walls:
            if wall > first:
                starts.append(wall)
            if len(starts) > 20 and wall > END + 20 * WEEK:
                break
        return starts

    starts = enough_of(repeats(rule, first))
    if rrulestr is not None:
        # dateutil takes seconds to find that a rule never matches, as it goes on to the year 9999.
        # The calendar repeats every 400 years, so it's asked about the same dates near that end.
        def moved(wall, years):
            return wall.replace(year=wall.year + years)

        years = 7600 if len(starts) == 1 else 0
        theirs = rrulestr(rule, dtstart=moved(first, years))
        assert starts == enough_of(moved(wall, -years) for wall in theirs), (rule, first)
    return starts


def random_rule(rng):
    """Leaves out what dateutil reads otherwise than RFC 5545: BYSETPOS in a first week that's
    partial, weekdays with and without numbers together, and week numbers around New Year."""

    def some(name, choices, most=3):
        return f";{name}=" + ",".join(map(str, rng.sample(choices, rng.randint(1, most))))

    weekdays = some("BYDAY", DAYS)
    numbered = some("BYDAY", [f"{n}{day}" for n in (1, 2, 5, -1, -2) for day in DAYS])
    month_days = some("BYMONTHDAY", [1, 8, 15, 28, -1, -8]) + rng.choice(["", ",31"])
    months = some("BYMONTH", range(1, 13), 6)
    positions = some("BYSETPOS", [1, 2, -1, -3])
    hours = some("BYHOUR", [1, 2, 9, 23])
    rule = rng.choice([
        f"HOURLY;INTERVAL={rng.choice([7, 25, 84])}" + rng.choice(["", weekdays, ";BYMINUTE=0,45"]),
        f"MINUTELY;INTERVAL={rng.choice([1000, 5040])}",
        f"DAILY;INTERVAL={rng.choice([1, 2, 7, 10])}" + rng.choice(["", weekdays, months, hours]),
        f"WEEKLY;INTERVAL={rng.choice([1, 1, 2, 3])};WKST={rng.choice(DAYS)}"
        + rng.choice(["", weekdays, weekdays + months, hours]),
        f"MONTHLY;INTERVAL={rng.choice([1, 1, 5])}"
        + rng.choice(["", numbered, month_days, weekdays + positions, weekdays + hours + positions]),
        "YEARLY" + rng.choice([
            "", months, numbered, months + numbered, month_days, weekdays + positions,
            some("BYYEARDAY", [1, 60, 366, -1, -306]), some("BYWEEKNO", [2, 20, 51, -3]) + weekdays,
        ]),
    ])
    return f"FREQ={rule}"


def written(wall, clock):
    """Spells a time, as it follows a property's name."""
    if clock in ZONES:
        return f';TZID="{clock}":{wall:{FORMAT}}' if ":" in clock else f";TZID={clock}:{wall:{FORMAT}}"
    if clock == "all day":
        return f";VALUE=DATE:{wall:%Y%m%d}"
    return f":{wall:{FORMAT}}" + "Z" * (clock == "UTC")


def versions(rng, head, body, other_body):
    """Returns an event, and now and then a copy of it, or an older version that says otherwise."""
    newest = head + body + ["SEQUENCE:10", "DTSTAMP:20260201T000000Z"]
    return rng.choice([[head + body]] * 5 + [
        [newest, newest[::-1]],
        [newest, head + other_body + ["SEQUENCE:9", "DTSTAMP:20260301T000000Z"]],
        [newest, head + other_body + ["SEQUENCE:10", "DTSTAMP:20260101T000000Z"]],
    ])


def is_outdated(event):
    return "SEQUENCE:9" in event or "DTSTAMP:20260101T000000Z" in event


def random_series(rng, uid, company):
    """Returns the events of a series, all of its meetings until well after the end date, whether
    it's an appointment that never repeated, and its notes. Each has the line that it's about, and a
    time if it's only given in the stage that has that."""
    clock = rng.choice(CLOCKS)
    is_all_day = clock == "all day"
    shape = rng.choice(["repeating"] * 12 + ["one-off", "canceled", "edits only"])
    lengths = [1440, 2880, 4320] if is_all_day else [30, 480, 45]

    def local(wall):
        return written(wall, clock)

    def local_or_utc(wall):
        return written(instant(wall, clock), "UTC") if clock in ZONES and rng.random() < 0.5 else local(wall)

    def named(wall, hours=range(24), may_have_tzid=shape != "edits only"):
        """Spells a meeting's time, perhaps in a way that only the company's zone makes clear."""
        shown = wall + (rng.choice(hours) * HOUR + 17 * MINUTE) * is_all_day
        if company and clock in ("all day", "floating") and not is_skipped(shown, company) and rng.random() < 0.5:
            in_utc = instant(shown, company)
            with_tzid = [written(shown, company), f";TZID=Etc/GMT+7:{in_utc - 7 * HOUR:{FORMAT}}"]
            return rng.choice([written(in_utc, "UTC")] + with_tzid * may_have_tzid)
        return local_or_utc(wall)

    def described(wall, minutes, room, guest, spell):
        duration = f"DURATION:P{minutes // 1440}D" if is_all_day else f"DURATION:PT{minutes}M"
        end = written(instant(wall, clock) + minutes * MINUTE, "UTC" if clock in ZONES else clock)
        start = local(wall) if is_skipped(wall, clock) else spell(wall)
        return [f"DTSTART{start}", rng.choice([duration, f"DTEND{end}"]), f"LOCATION:{room}", f"ATTENDEE:{guest}"]

    first = datetime(2026, 1, 1) + rng.randrange(950 if shape != "one-off" else 1500) * DAY
    if not is_all_day:
        first += rng.choice([0, 1, 2, 9, 23]) * HOUR + rng.choice([0, 30]) * MINUTE
    usual = (rng.choice(lengths[:2]), "Oak", "ann")
    main = described(first, *usual, local)
    canceled = ["STATUS:CANCELLED"]
    if shape == "one-off":
        return versions(rng, [f"UID:{uid}"], main, main + canceled), [(first, clock, *usual)], True, []

    rule = random_rule(rng)
    while is_all_day and re.search("HOUR|MINUTE", rule):
        rule = random_rule(rng)
    starts = starts_of(rule, first)
    keep = rng.randint(1, len(starts))
    until = written(instant(starts[keep - 1], clock), "UTC" if clock in ZONES else clock).split(":")[-1]
    if clock in ("all day", "floating"):
        until = named(starts[keep - 1], hours=[12], may_have_tzid=False).split(":")[-1]
    ending = rng.choice(["", f";COUNT={keep}", f";UNTIL={until}"])
    starts = starts[:keep] if ending else starts
    main.append(f"RRULE:{rule}{ending}")

    # Where the clocks skip an hour, two local times may be one instant, and so one meeting.
    by_instant = {instant(wall, clock): (wall, clock, *usual) for wall in reversed(starts)}
    for days in rng.sample(range(-30, 400), rng.choice([0, 0, 2])):
        wall = first + days * DAY + (0 if is_all_day else 12) * HOUR
        minutes = usual[0] if is_all_day else rng.choice([usual[0], 15])
        main.append(f"RDATE{named(wall)}" if minutes == usual[0] else f"RDATE;VALUE=PERIOD{local(wall)}/PT15M")
        by_instant[instant(wall, clock)] = (wall, clock, minutes, *usual[1:])

    # The meetings are listed by where the series first put them, and are only canceled at the end.
    meetings = {meeting[0]: meeting for _, meeting in sorted(by_instant.items())}
    starts = list(meetings)
    first_minutes = {wall: meeting[2] for wall, meeting in meetings.items()}
    kinds = ["skip", "cancel", "edit"] * 3 + ["edit", "onward"] * 3 + ["skip day", "cancel day", "edit and skip"]
    kinds += ["cancel onward", "cancel onward from day"]
    # An UNTIL that "this and future" events put out of reach isn't read in the company's zone.
    may_go_onward = not (clock == "floating" and ending.endswith("Z"))
    kinds = [kind for kind in kinds if may_go_onward or "onward" not in kind]
    if shape == "edits only":
        meetings, kinds = {}, ["edit", "edit", "cancel"]

    events, gone, notes, edit_dates, edits = [], set(), [], [], []
    chosen = sorted(rng.sample(range(len(starts) - 1), min(len(starts) - 1, rng.choice([0, 2, 8]))))
    for index in chosen:
        wall, kind = starts[index], rng.choice(kinds)
        that_day = [other for other in starts if other.date() == wall.date()]
        if "cancel" in kind and sum(starts[other] in that_day for other in chosen) > 1:
            kind = kind.replace(" from", "").replace(" day", "")  # Or it could tie with another, and be refused.

        which = written(wall, "all day") if "day" in kind else named(wall)
        head = [f"UID:{uid}", "RECURRENCE-ID" + ";RANGE=THISANDFUTURE" * ("onward" in kind) + which]
        affected = [wall] + that_day * ("day" in kind) + starts[index:] * ("onward" in kind)
        is_wide = "onward" in kind or kind == "cancel day"
        names_it = "day" not in kind or wall.time() == first.time()
        then = rng.choice(["", "edit", "cancel"]) if is_wide and names_it else ""
        if "skip" in kind or "cancel" in kind:
            gone.update(other for other in affected if other != wall or not then)
        if "skip" in kind:
            main.append(f"EXDATE{which}")
        elif "cancel" in kind:
            events += versions(rng, head, canceled, described(wall, *usual, local))
        if "edit" in kind or kind == "onward":
            shift = rng.choice([0, 0, -24, 168] + ([48, -1008] if is_all_day else [3, -1000])) * HOUR
            details = (rng.choice([usual[0], lengths[2]]), rng.choice(["Oak", "Elm"]), rng.choice(["ann", "ann", "bo"]))
            spell = local if shape == "edits only" else local_or_utc  # Only a series says which zone UTC stands for.
            dates = []
            if kind != "onward" and rng.random() < 0.3:
                # These count for nothing, and need no note if they're copied from the main event.
                own = ["RRULE:FREQ=DAILY;COUNT=999", f"RDATE{local(wall + 500 * DAY)}", f"EXDATE;X-A=b{local(first)}"]
                copied = [line for line in main if re.match("RRULE|RDATE|EXDATE", line)]
                dates = rng.sample(own + copied, 2)
                edit_dates += [(wall, line) for line in dates]
            its_versions = versions(rng, head + dates, described(wall + shift, *details, spell), canceled)
            events += its_versions
            # Once its own meeting has a newer event, just one copy still counts, for the later ones.
            edits += [(wall, wall + shift, head[1])] * (1 if then else sum(not is_outdated(event) for event in its_versions))
            for other in affected:
                minutes = first_minutes[other] if details[0] == first_minutes[wall] else details[0]
                meetings[other] = (other + shift, clock, minutes, *details[1:])

        # A newer event for this one meeting leaves the others as the wide one had them.
        newer = [f"UID:{uid}", f"RECURRENCE-ID{named(wall)}", "SEQUENCE:11"]
        if then == "edit":
            events.append(newer + described(wall, usual[0], "Ash", "cy", local))
            edits.append((wall, wall, newer[1]))
            meetings[wall] = (wall, clock, usual[0], "Ash", "cy")
        elif then == "cancel":
            events.append(newer + canceled)
            gone.add(wall)

    # These cancellations name a time or a day that has no meeting.
    near = sorted({wall + days * DAY for wall in starts for days in (-1, 0, 1)})
    for wall in {wall.date(): wall for wall in rng.sample(near, rng.choice([0, 0, 3]))}.values():
        is_free = all(other.date() != wall.date() for other in starts) and (ending or wall < starts[-1])
        if is_all_day and not is_free:
            continue
        by_day = is_all_day or (is_free and shape != "edits only" and rng.random() < 0.5)
        wall += (0 if by_day else 7) * MINUTE
        name = rng.choice(["EXDATE"] * 4 + ["RECURRENCE-ID"] * 3 + ["RECURRENCE-ID;RANGE=THISANDFUTURE"] * may_go_onward)
        line, copies = name + (written(wall, "all day") if by_day else named(wall)), 1
        if name == "EXDATE":
            main.append(line)
        else:
            cancellations = versions(rng, [f"UID:{uid}", line], canceled, canceled)
            events += cancellations
            copies = sum(not is_outdated(event) for event in cancellations)
        if "RANGE" in name:
            gone.update(other for other in starts if instant(other, clock) > instant(wall, clock))
        if shape == "repeating" and wall < END:
            notes += [(f"The cancellation of {wall:%a %F} on line N matches no meeting of this series.", line, wall)] * copies

    for wall, start, line in edits:
        if wall in gone and start < END:
            notes.append(("The event on line N edits a canceled meeting, so that meeting was left out.", line, start))

    for wall, line in edit_dates:
        if wall not in gone and (line not in main or shape == "edits only"):
            name = re.match("[A-Z]+", line)[0]
            notes.append((f"The {name} on line N is on an edit of one meeting, and was ignored.", line, None))

    if shape == "canceled":
        return events + versions(rng, [f"UID:{uid}"], main + canceled, main), [], False, []
    if shape == "repeating":
        events += versions(rng, [f"UID:{uid}"], main, rng.choice([main + canceled, main + [f"EXDATE{local(first)}"]]))
    return events, [meeting for wall, meeting in meetings.items() if wall not in gone], False, notes


def read_time(parameters, value):
    if parameters == ";VALUE=DATE":
        return datetime.strptime(value, "%Y%m%d"), "all day"
    if value.endswith("Z"):
        assert not parameters
        return datetime.strptime(value, FORMAT + "Z"), "UTC"
    return datetime.strptime(value, FORMAT), parameters.removeprefix(";TZID=").strip('"') or "floating"


def read_plain(text):
    """Reads a calendar as the new tool would, and returns each old UID's runs of meetings."""
    runs, uids = {}, set()
    for body in re.findall(r"BEGIN:VEVENT\n(.*?)END:VEVENT", text, re.S):
        lines = re.findall(r'^([A-Z-]+)((?:"[^"]*"|[^:"])*):(.*)$', body, re.M)
        values = {name: value for name, _, value in lines}
        parameters = {name: given for name, given, _ in lines}
        assert len(values) == len(body.splitlines()), body
        assert set(values) <= {
            "UID", "DTSTART", "DTEND", "DURATION", "RRULE", "LOCATION", "ATTENDEE", "SEQUENCE", "DTSTAMP",
        }, body
        assert values["UID"] not in uids, body
        uids.add(values["UID"])

        start, clock = read_time(parameters["DTSTART"], values["DTSTART"])
        if "DTEND" in values:
            end, end_clock = read_time(parameters["DTEND"], values["DTEND"])
            assert end_clock == clock, body
            minutes = (instant(end, clock) - instant(start, clock)) / MINUTE
        else:
            hours, rest = re.fullmatch(r"PT(\d+)H(\d+)M0S", values["DURATION"]).groups()
            minutes = int(hours) * 60 + int(rest)

        rule = values.get("RRULE", "FREQ=WEEKLY;COUNT=1")
        interval, count = re.fullmatch(r"FREQ=WEEKLY(?:;INTERVAL=([2-5]))?;COUNT=(\d+)", rule).groups("1")
        runs.setdefault(values["UID"].split("-")[0], []).append([
            (start + n * int(interval) * WEEK, clock, minutes, values["LOCATION"], values["ATTENDEE"])
            for n in range(int(count))
        ])

    return runs


def read_notes(section, lines):
    """Returns a series' notes on lines of the old calendar. An event stands for its RECURRENCE-ID."""
    notes, numbers = [], []
    for before, number, after in re.findall(r"^  (The (?!event).* on line |The event on line (?=\d+ edits))(\d+)(.*)$", section, re.M):
        at = int(number) - 1
        begin = next(n for n in range(at, 0, -1) if lines[n] == "BEGIN:VEVENT")
        event = lines[begin:lines.index("END:VEVENT", at)]
        assert not is_outdated(event), section
        about = next(line for line in event if line.startswith("RECURRENCE-ID")) if at == begin else lines[at]
        notes.append((f"{before}N{after}", about))
        numbers.append(at)

    assert numbers == sorted(set(numbers)), section
    return notes


@dataclass(frozen=True)
class Converted:
    """What the program printed. The verdicts and the sections of the report are by old UID."""
    calendar: str
    report: str

    def verdicts(self):
        return dict(re.findall(r"^Untitled \(UID (\w+)\): (.*)$", self.report, re.M))

    def sections(self):
        return dict(re.findall(r"^Untitled \(UID (\w+)\): .*\n((?:  .*\n)*)", self.report, re.M))


def convert(seed, lines, options):
    with open("old.ics", "w") as file:
        file.write("\n".join(lines) + "\n")
    done = subprocess.run([os.environ["PROGRAM"], "old.ics", *options], capture_output=True, text=True)
    assert done.returncode == 0, (seed, options, done.stderr)
    return Converted(done.stdout, done.stderr)


def read_results(seed, done, series, lines):
    """Yields each series' UID, and its runs, its verdict, its section and the notes on lines in that."""
    all_runs, verdicts, sections = read_plain(done.calendar), done.verdicts(), done.sections()
    assert set(all_runs) <= set(series), seed
    for uid in series:
        section = sections.get(uid, "")
        yield uid, all_runs.get(uid, []), verdicts.get(uid), section, sorted(read_notes(section, lines))


def check_stage(seed, options, series, lines, first, last):
    """Checks the stage from `first` to `last`, and returns its meetings and its UIDs."""
    stage = (seed, first, last)
    done = convert(seed, lines, options + [f"--from={first:%F}", f"--until={last:%F}"])
    uids = re.findall(r"^UID:(.*)$", done.calendar, re.M)

    left_out, all_found = 0, Counter()
    for uid, runs, reported_verdict, section, reported_notes in read_results(stage, done, series, lines):
        its_events, meetings, _, notes = series[uid]
        earlier = sorted(meeting for meeting in meetings if meeting[0] < first)
        later = sorted(meeting for meeting in meetings if meeting[0] >= last + DAY)
        found = Counter(meeting for run in runs for meeting in run)
        assert found == Counter(meeting for meeting in meetings if first <= meeting[0] < last + DAY), (stage, its_events)
        left_out += len(earlier)
        all_found.update((uid, meeting) for meeting in found.elements())

        starts = [run[0][0] for run in runs]
        dated = [f"{uid}-{start:%Y%m%d}" for start in starts]
        numbered = [f"{name}-{dated[:at + 1].count(name)}".removesuffix("-1") for at, name in enumerate(dated)]
        is_whole = len(runs) == 1 and not earlier and not later
        assert starts == sorted(starts), (stage, uid)
        assert [new for new in uids if new.split("-")[0] == uid] == ([uid] if is_whole else numbered), (stage, uid)

        stage_notes = [
            f"  The meeting of {wall:%a %F} is still under way on {first:%F}, and was left out."
            for wall, clock, minutes, *_ in earlier if instant(wall, clock) + minutes * MINUTE > instant(first, clock)
        ] + [f"  It next meets on {meeting[0]:%a %F}." for meeting in later[:1]]
        due = [(note, line) for note, line, wall in notes if wall and first <= wall < last + DAY]
        has_ended = earlier and not runs and not later
        if not its_events or (has_ended and not stage_notes and not due):
            assert reported_verdict is None, (stage, uid)
            continue

        assert reported_notes == sorted(due + [(note, line) for note, line, wall in notes if not wall]), (stage, uid)
        rest = section.splitlines()[len(runs):]
        assert rest == stage_notes + [line for line in rest if " on line " in line], (stage, section, stage_notes)

        words = {"began earlier": earlier, "broken up": runs[1:], "cut short": later, "with no meeting in this stage": not runs}
        verdict = ", ".join(word for word, holds in words.items() if holds) or "kept whole"
        verdict = "canceled" if not meetings else "ended earlier" if has_ended else verdict
        assert ("kept whole" if reported_verdict is None else reported_verdict) == verdict, (stage, uid)

    assert done.report.splitlines()[2] == f"Left out before {first:%F}: {left_out:,} meeting{'s' * (left_out != 1)}.", stage
    return all_found, set(uids)


def check_stages(seed, rng, options, series, lines):
    """Two stages that follow each other have the meetings of one that spans both, and share no UID."""
    first, split, last = sorted(END - days * DAY for days in rng.sample(range(1, 950), 3))
    one, its_uids = check_stage(seed, options, series, lines, first, split)
    other, other_uids = check_stage(seed, options, series, lines, split + DAY, last)
    both, _ = check_stage(seed, options, series, lines, first, last)
    assert one + other == both and not its_uids & other_uids, seed


def check_drop(seed, rng, options, lines):
    """Scatters properties over the events. Dropping them gives what blank lines in their place do,
    and dropping those that cancel meetings or order versions only takes away their lines."""
    noise = ["STATUS:CONFIRMED", "status:TENTATIVE", "X-TAG:1", 'x-tag;X-A="b:c":2', "LOCATION-TYPE:Hall"]
    noisy, blank = [], []
    for line in lines:
        before = rng.choices(noise, k=rng.randrange(3)) if line == "END:VEVENT" else []
        noisy += before + [line]
        blank += [""] * len(before) + [line]

    drops = [f"--drop={name}" for name in ["Status", "X-TAG", "location-type", "SEQUENCE", "DTSTAMP"]]
    for stage in [], [f"--from={END - rng.randrange(1, 950) * DAY:%F}"]:
        plain = convert(seed, blank, options + stage)
        wanted = re.sub(r"^(SEQUENCE|DTSTAMP):.*\n", "", plain.calendar, flags=re.M)
        assert convert(seed, noisy, options + stage + drops) == Converted(wanted, plain.report), (seed, stage)


def check(seed):
    rng = random.Random(seed)
    company = rng.choice(list(ZONES)) if seed % 2 else None
    series = {f"s{n}": random_series(rng, f"s{n}", company) for n in range(100)}
    events = [event for its_events, *_ in series.values() for event in its_events]
    rng.shuffle(events)
    zones = [line for zone in OWN_ZONES for line in definition(zone)]
    body = [line for event in events for line in ["BEGIN:VEVENT", *event, "END:VEVENT"]]
    lines = ["BEGIN:VCALENDAR", *zones, *body, "END:VCALENDAR"]

    max_interval = rng.choice([1, 5])
    options = [f"--max-interval={max_interval}"] + [f"--zone={company}"] * bool(company)
    whole = options + ["--until=2028-06-30"]
    done = convert(seed, lines, whole)
    if not company:
        assert convert(seed, lines, whole + [f"--zone={rng.choice(list(ZONES))}"]) == done, seed
    assert max_interval > 1 or "INTERVAL" not in done.calendar, seed
    assert "\n".join(zones) + "\n" in done.calendar, seed

    for uid, runs, verdict, _, reported in read_results(seed, done, series, lines):
        its_events, meetings, is_one_off, notes = series[uid]
        wanted = Counter(meeting for meeting in meetings if is_one_off or meeting[0] < END)
        found = Counter(meeting for run in runs for meeting in run)
        assert found == wanted, (seed, its_events, list(islice(wanted - found, 3)), list(islice(found - wanted, 3)))

        verdict = verdict or ""
        assert ("broken up" in verdict) == (len(runs) > 1), (seed, uid)
        assert ("cut short" in verdict) == (sum(wanted.values()) < len(meetings)), (seed, uid)
        assert reported == sorted(note[:2] for note in notes), (seed, uid, reported, notes)

        if max_interval == 1:
            last_meetings = {run[-1] for run in runs}
            for wall, *rest in (run[0] for run in runs):
                week_before = (wall - WEEK, *rest)
                is_doubled = wanted[week_before] > 1 or wanted[(wall, *rest)] > 1
                assert week_before not in last_meetings or is_doubled, (seed, uid, "two runs could be one")

    check_stages(seed, rng, options, series, lines)
    check_drop(seed, rng, whole, lines)


check_zones()
for seed in range(int(sys.argv[1]) if len(sys.argv) > 1 else 12):
    check(seed)
