BEGIN:VCALENDAR
VERSION:2.0
PRODID:-//Example//Old Calendar//EN
BEGIN:VTIMEZONE
TZID:W. Europe Standard Time
BEGIN:STANDARD
DTSTART:16011028T030000
RRULE:FREQ=YEARLY;BYDAY=-1SU;BYMONTH=10
TZOFFSETFROM:+0200
TZOFFSETTO:+0100
END:STANDARD
BEGIN:DAYLIGHT
DTSTART:16010325T020000
RRULE:FREQ=YEARLY;BYDAY=-1SU;BYMONTH=3
TZOFFSETFROM:+0100
TZOFFSETTO:+0200
END:DAYLIGHT
END:VTIMEZONE
BEGIN:VEVENT
UID:planning
DTSTAMP:20261201T120000Z
DTSTART;TZID=W. Europe Standard Time:20270104T093000
DTEND;TZID=W. Europe Standard Time:20270104T100000
RRULE:FREQ=WEEKLY;BYDAY=MO
EXDATE:20270405T073000Z
SUMMARY:Planning
LOCATION:Oak room
ATTENDEE;CN="Lee, Ann":mailto:ann@example.com
BEGIN:VALARM
ACTION:DISPLAY
DESCRIPTION:Planning
TRIGGER:-PT5M
END:VALARM
END:VEVENT
BEGIN:VEVENT
UID:planning
DTSTAMP:20261215T120000Z
RECURRENCE-ID;TZID=W. Europe Standard Time:20270208T093000
DTSTART;TZID=W. Europe Standard Time:20270208T093000
DURATION:PT30M
SUMMARY:Planning
LOCATION:Elm room
ATTENDEE;CN="Lee, Ann":mailto:ann@example.com
END:VEVENT
BEGIN:VEVENT
UID:demos
DTSTAMP:20261201T120000Z
DTSTART:20270129T150000Z
DTEND:20270129T160000Z
RRULE:FREQ=MONTHLY;BYDAY=-1FR;COUNT=3
SUMMARY:Demos\, then drinks
END:VEVENT
BEGIN:VEVENT
UID:offsite
DTSTAMP:20261201T120000Z
DTSTART;VALUE=DATE:20270610
DTEND;VALUE=DATE:20270612
SUMMARY:Offsite
END:VEVENT
END:VCALENDAR
