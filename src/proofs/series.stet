// What the events of a series say, for the claims in series.stet.
part of series

spec fn has_main(events: [Component]) -> Bool {
  any event in events { id_of(event) is none }
}

spec fn is_newest_main(main: Component, events: [Component]) -> Bool {
  is_among(main, events)
    and id_of(main) is none
    and every other in events { id_of(other) is not none or is_as_new(main, other) }
}

spec fn lists_cancellations(
  listed: [Cancellation],
  pattern: Pattern,
  events: [Component],
  notes: [Note],
  zones: Zones,
) -> Bool {
  first = pattern.first.start
  every property in pattern.event.properties { is_listed_if_exdate(property, listed, first, zones) }
    and every event in events {
      notes.has(:outdated(event.line)) or is_listed_if_cancellation(event, listed, first, zones)
    }
}
