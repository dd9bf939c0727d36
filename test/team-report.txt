The new calendar has 20 meetings, in 3 weekly series and 5 single events.
Series broken up: 2. Cut short after 2027-04-30: 1.

Planning (UID planning): broken up, cut short
  Mon 2027-01-04 09:30, weekly, 5 times (UID planning)
  Mon 2027-02-08 09:30, once (UID planning-2)
  Mon 2027-02-15 09:30, weekly, 7 times (UID planning-3)
  Mon 2027-04-12 09:30, weekly, 3 times (UID planning-4)

Demos, then drinks (UID demos): broken up
  Fri 2027-01-29 15:00 UTC, once (UID demos)
  Fri 2027-02-26 15:00 UTC, once (UID demos-2)
  Fri 2027-03-26 15:00 UTC, once (UID demos-3)
