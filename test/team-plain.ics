BEGIN:VCALENDAR
VERSION:2.0
PRODID:-//plaincal//EN
BEGIN:VTIMEZONE
TZID:W. Europe Standard Time
BEGIN:STANDARD
DTSTART:16011028T030000
RRULE:FREQ=YEARLY;BYDAY=-1SU;BYMONTH=10
TZOFFSETFROM:+0200
TZOFFSETTO:+0100
END:STANDARD
BEGIN:DAYLIGHT
DTSTART:16010325T020000
RRULE:FREQ=YEARLY;BYDAY=-1SU;BYMONTH=3
TZOFFSETFROM:+0100
TZOFFSETTO:+0200
END:DAYLIGHT
END:VTIMEZONE
BEGIN:VEVENT
UID:planning
DTSTART;TZID=W. Europe Standard Time:20270104T093000
DTEND;TZID=W. Europe Standard Time:20270104T100000
RRULE:FREQ=WEEKLY;COUNT=5
DTSTAMP:20261201T120000Z
SUMMARY:Planning
LOCATION:Oak room
ATTENDEE;CN="Lee, Ann":mailto:ann@example.com
BEGIN:VALARM
ACTION:DISPLAY
DESCRIPTION:Planning
TRIGGER:-PT5M
END:VALARM
END:VEVENT
BEGIN:VEVENT
UID:planning-2
DTSTART;TZID=W. Europe Standard Time:20270208T093000
DTEND;TZID=W. Europe Standard Time:20270208T100000
DTSTAMP:20261215T120000Z
SUMMARY:Planning
LOCATION:Elm room
ATTENDEE;CN="Lee, Ann":mailto:ann@example.com
END:VEVENT
BEGIN:VEVENT
UID:planning-3
DTSTART;TZID=W. Europe Standard Time:20270215T093000
DTEND;TZID=W. Europe Standard Time:20270215T100000
RRULE:FREQ=WEEKLY;COUNT=7
DTSTAMP:20261201T120000Z
SUMMARY:Planning
LOCATION:Oak room
ATTENDEE;CN="Lee, Ann":mailto:ann@example.com
BEGIN:VALARM
ACTION:DISPLAY
DESCRIPTION:Planning
TRIGGER:-PT5M
END:VALARM
END:VEVENT
BEGIN:VEVENT
UID:planning-4
DTSTART;TZID=W. Europe Standard Time:20270412T093000
DTEND;TZID=W. Europe Standard Time:20270412T100000
RRULE:FREQ=WEEKLY;COUNT=3
DTSTAMP:20261201T120000Z
SUMMARY:Planning
LOCATION:Oak room
ATTENDEE;CN="Lee, Ann":mailto:ann@example.com
BEGIN:VALARM
ACTION:DISPLAY
DESCRIPTION:Planning
TRIGGER:-PT5M
END:VALARM
END:VEVENT
BEGIN:VEVENT
UID:demos
DTSTART:20270129T150000Z
DTEND:20270129T160000Z
DTSTAMP:20261201T120000Z
SUMMARY:Demos\, then drinks
END:VEVENT
BEGIN:VEVENT
UID:demos-2
DTSTART:20270226T150000Z
DTEND:20270226T160000Z
DTSTAMP:20261201T120000Z
SUMMARY:Demos\, then drinks
END:VEVENT
BEGIN:VEVENT
UID:demos-3
DTSTART:20270326T150000Z
DTEND:20270326T160000Z
DTSTAMP:20261201T120000Z
SUMMARY:Demos\, then drinks
END:VEVENT
BEGIN:VEVENT
UID:offsite
DTSTART;VALUE=DATE:20270610
DTEND;VALUE=DATE:20270612
DTSTAMP:20261201T120000Z
SUMMARY:Offsite
END:VEVENT
END:VCALENDAR
