// What an EXDATE or a RECURRENCE-ID names, for the claims. These share the code that reads one
// time.
part of cancellations

pub spec fn is_same_day(a: LocalTime, b: LocalTime) -> Bool {
  a.wall.floor_div(86_400) == b.wall.floor_div(86_400)
}

pub spec fn is_named_by(meeting: Original, listed: [Cancellation]) -> Bool {
  any cancellation in listed { is_named(meeting, cancellation.target) }
}

// Whether an EXDATE of the event names the meeting, or its day.
pub spec fn skips(event: Component, first: LocalTime, meeting: Original, zones: Zones) -> Bool {
  any property in event.properties { is_exdate_of(property, first, meeting, zones) }
}

spec fn is_exdate_of(
  property: Property,
  first: LocalTime,
  meeting: Original,
  zones: Zones,
) -> Bool {
  property.name == "EXDATE" and any item in property.value.split(',') {
    not item.is_blank() and names(property, item, first, meeting, zones)
  }
}

pub spec fn is_readable(property: Property, first: LocalTime, zones: Zones) -> Bool {
  property.name != "EXDATE" or every item in property.value.split(',') {
    item.is_blank() or can_read(property, item, first, zones)
  }
}

spec fn can_read(property: Property, item: Str, first: LocalTime, zones: Zones) -> Bool {
  zones.read(property, item) returns written
    and (written.clock is :all_day or on_clock_of(first, written, property, zones) succeeds)
}

spec fn names(
  property: Property,
  item: Str,
  first: LocalTime,
  meeting: Original,
  zones: Zones,
) -> Bool {
  zones.read(property, item) returns written
    and if written.clock is :all_day {
      is_same_day(written, meeting.start)
    } else {
      on_clock_of(first, written, property, zones) returns local
        and zones.instant(local) == meeting.instant
    }
}

// The cancellation is on `line`, and names just the meetings that `item` does.
pub spec fn is_reading_of(
  cancellation: Cancellation,
  line: Int,
  property: Property,
  item: Str,
  first: LocalTime,
  zones: Zones,
) -> Bool {
  cancellation.line == line and every meeting: Original {
    is_named(meeting, cancellation.target) == names(property, item, first, meeting, zones)
  }
}

pub spec fn is_listed_if_exdate(
  property: Property,
  listed: [Cancellation],
  first: LocalTime,
  zones: Zones,
) -> Bool {
  property.name != "EXDATE" or every item in property.value.split(',') {
    item.is_blank() or any cancellation in listed {
      is_reading_of(cancellation, property.line, property, item, first, zones)
    }
  }
}

pub spec fn is_within(meeting: Original, reach: Reach, named: Original) -> Bool {
  match reach {
    :named => meeting.instant == named.instant
    :rest_of_day => meeting.instant != named.instant and is_same_day(named.start, meeting.start)
    :later => meeting.instant > named.instant
  }
}
