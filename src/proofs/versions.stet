// Which version is as new as another, for the claims. It shares `revision_of` with the code.
part of versions

pub spec fn is_among(event: Component, events: [Component]) -> Bool {
  any other in events { identical(other, event) }
}

pub spec fn says_canceled(event: Component) -> Bool {
  any property in event.properties {
    property.name == "STATUS" and property.value.trim().upper_ascii() is "CANCELLED" | "CANCELED"
  }
}

// A version that's held is only as new as one that's canceled if it's known to be newer.
pub spec fn is_as_new(event: Component, other: Component) -> Bool {
  identical(event, other)
    or (revision_of(event) returns mine
      and revision_of(other) returns theirs
      and (mine.sequence, mine.spelling) >= (theirs.sequence, theirs.spelling)
      and (says_canceled(event)
        or not says_canceled(other)
        or mine.sequence > theirs.sequence
        or is_stamped_after(event, other)))
}

spec fn is_stamped_after(event: Component, other: Component) -> Bool {
  stamp_time(event) is some(mine)
    and stamp_time(other) is some(theirs)
    and (mine.clock, theirs.clock) is (:utc, :utc) | (:floating, :floating)
    and mine.wall > theirs.wall
}

spec fn stamp_time(event: Component) -> LocalTime? {
  stamp = try event.properties.first_where(property => property.name == "DTSTAMP")
  times.parse(stamp.value.trim(), stamp.parameter("TZID"))
}
