// The days that the new calendar covers.
import time { Date, DayNumber }
import ./slot { Slot }

// Both `from` and `until` are included. With no `from`, so is every earlier day.
pub data Stage { from: Date? = none, until: Date }

pub fn Stage.begins_after(self, day: DayNumber) -> Bool {
  @from is some(first) and day < first.day_number()
}

pub fn Stage.ends_before(self, day: DayNumber) -> Bool { day > @until.day_number() }

pub fn Stage.has(self, day: DayNumber) -> Bool { not @begins_after(day) and not @ends_before(day) }

// The claims have their own versions of those, so that a slip above can't change them too.
pub spec fn is_too_early(slot: Slot, stage: Stage) -> Bool {
  stage.from is some(first) and slot.start.wall < first.day_number() * 86_400
}

pub spec fn is_past(slot: Slot, stage: Stage) -> Bool {
  slot.start.wall >= (stage.until.day_number() + 1) * 86_400
}

pub spec fn is_due(day: DayNumber, stage: Stage) -> Bool {
  day <= stage.until.day_number()
    and if stage.from is some(first) { day >= first.day_number() } else { true }
}
