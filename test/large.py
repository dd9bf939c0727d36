#!/usr/bin/env python3
"""Converts a company's worth of series, and single series that are very long or heavily edited."""
import os
import subprocess
import time
from datetime import date, timedelta

MONDAY = date(2027, 1, 4)
GUESTS = "".join(f"ATTENDEE;CN=Guest {n}:mailto:guest{n}@example.com\n" for n in range(10))


def at(day):
    return f"TZID=Europe/Berlin:{MONDAY + timedelta(days=day):%Y%m%d}T090000"


def check(name, events, until, totals, options=()):
    with open("old.ics", "w") as file:
        body = "".join(f"BEGIN:VEVENT\n{event}\nDURATION:PT1H\n{GUESTS}END:VEVENT\n" for event in events)
        file.write(f"BEGIN:VCALENDAR\n{body}END:VCALENDAR\n")

    began = time.monotonic()
    command = [os.environ["PROGRAM"], "old.ics", f"--until={until}", "--out=new.ics", "--report=report", *options]
    subprocess.run(command, check=True, timeout=60)
    print(f"{name}: {time.monotonic() - began:.1f} s")
    with open("report") as report:
        assert report.readline() == f"The new calendar has {totals}.\n", name


# Each has 260 weeks of weekdays, less a skipped Monday, and a Tuesday that's in another room.
company = []
for n in range(5000):
    company.append(f"UID:{n}\nDTSTART;{at(0)}\nRRULE:FREQ=WEEKLY;BYDAY=MO,TU,WE,TH,FR\nEXDATE;{at(70)}")
    company.append(f"UID:{n}\nRECURRENCE-ID;{at(71)}\nDTSTART;{at(71)}\nLOCATION:Elm")

check("a company", company, MONDAY + timedelta(weeks=260, days=-1),
      "6,495,000 meetings, in 35,000 weekly series and 5,000 single events")

check("a company's last year", company, MONDAY + timedelta(weeks=260, days=-1),
      "1,300,000 meetings, in 25,000 weekly series and 0 single events", [f"--from={MONDAY + timedelta(weeks=208)}"])

daily = f"UID:a\nDTSTART;{at(0)}\nRRULE:FREQ=DAILY"
days = (date.max - MONDAY).days + 1
check("every day", [daily], date.max, f"{days:,} meetings, in 7 weekly series and 0 single events")
check("the last day", [daily], date.max, "1 meeting, in 0 weekly series and 1 single event", [f"--from={date.max}"])

edits = [f"UID:a\nRECURRENCE-ID;{at(day)}\nDTSTART;{at(day)}\nLOCATION:Elm" for day in range(50_000)]
check("many edits", [daily] + edits, MONDAY + timedelta(days=199_999),
      "200,000 meetings, in 14 weekly series and 0 single events")

# Each edit differs from the series only in what's dropped, and there are many names to drop.
tagged = [f"UID:a\nRECURRENCE-ID;{at(day)}\nDTSTART;{at(day)}\nX-{day % 5000}:{day}" for day in range(50_000)]
check("many dropped properties", [daily] + tagged, MONDAY + timedelta(days=199_999),
      "200,000 meetings, in 7 weekly series and 0 single events", [f"--drop=x-{n}" for n in range(5000)])

# Each cancellation is a minute off its meeting, so each has a note.
missed = "".join(f"\nEXDATE;{at(day)[:-3]}100" for day in range(50_000))
check("many missed cancellations", [daily + missed], MONDAY + timedelta(days=199_999),
      "200,000 meetings, in 7 weekly series and 0 single events")
with open("report") as report:
    assert report.read().count("matches no meeting") == 50_000

# Each edit is of a meeting that's canceled, so each has a note.
ended = f"UID:a\nRECURRENCE-ID;RANGE=THISANDFUTURE;{at(0)}\nSTATUS:CANCELLED"
check("many canceled edits", [daily, ended] + edits[1:], date.max, "0 meetings, in 0 weekly series and 0 single events")
with open("report") as report:
    assert report.read().count("edits a canceled meeting") == 49_999

# Each of these is an entry of its own, and they all begin on one day.
check("a crowded day", [f"UID:a\nDTSTART;{at(0)}\nRRULE:FREQ=SECONDLY"], MONDAY + timedelta(days=1),
      "86,400 meetings, in 0 weekly series and 86,400 single events", [f"--from={MONDAY + timedelta(days=1)}"])
with open("report") as report:
    text = report.read()
    assert "(UID a-20270105-86400)" in text and text.count("is still under way") == 3599
