// Picks among the versions of one event, as RFC 5546, 2.1.5 says to.
part proofs/versions

import ./details
import ./ical { Component, Problem }
import ./times { LocalTime }

// How new a version says that it is. `stamp` is its DTSTAMP, if that's a time in UTC or with no
// zone, and `spelling` is the DTSTAMP as it's written.
data Revision { sequence: Int, stamp: LocalTime?, spelling: Text }

fn revision_of(event: Component) -> Revision {
  dtstamp = event.optional("DTSTAMP")
  spelling: Text = (dtstamp?.value else "").trim()
  time = times.parse(spelling, dtstamp?.parameter("TZID"))
  stamp = if time?.clock is some(:utc | :floating) { time } else { none }
  given = event.optional("SEQUENCE") else return Revision { sequence: 0, stamp, spelling }
  sequence = given.value.trim().to_int() else fail given.problem("isn't a number")
  Revision { sequence, stamp, spelling }
}

// Whether it's known to be newer. `stamps_decide` is false if some rival's stamp can't be compared.
fn Revision.is_newer(self, other: Revision, stamps_decide: Bool) -> Bool {
  if @sequence != other.sequence { return @sequence > other.sequence }
  stamps_decide
    and (@stamp, other.stamp) is (some(mine), some(theirs))
    and mine.clock == theirs.clock
    and mine.wall > theirs.wall
}

// This orders any two revisions, and agrees with `is_newer` wherever that has an answer, since
// stamps on one clock sort as their text does. So it finds the only version that could be the
// newest.
fn Revision.rank(self) -> (Int, Text) { (@sequence, @spelling) }

// Returns the version that counts. Each of the others has to be older, or a copy of it.
pub fn newest(versions: [Component], dropped: Set<Text>) -> Component {
  claim if succeeds {
    is_among(result, versions) and every version in versions { is_as_new(result, version) }
  }

  // Whatever is dropped, a cancellation only loses to a newer version.
  claim if succeeds and not says_canceled(result) {
    every version in versions { not (says_canceled(version) and is_as_new(version, result)) }
  }

  if versions.size == 1 { return versions[0] }
  revisions = versions.map(event => revision_of(event))
  top_at = revisions.find_max_by(revision => revision.rank()) else panic("an event has a version")
  chosen = versions[top_at]
  top = revisions[top_at]
  stamps_decide = revisions.all(revision => {
    revision.sequence < top.sequence or revision.stamp?.clock == top.stamp?.clock
  })

  for at, event in versions {
    if not (top.is_newer(revisions[at], stamps_decide) or are_copies(event, chosen, dropped)) {
      message = "this event has the same UID as the one on line {chosen.line}, and neither is newer"
      fail Problem { line: event.line, message }
    }
  }

  chosen
}

// Returns the lines of the versions that rank below the newest. An exact copy of that doesn't.
pub fn outranked_lines(versions: [Component]) -> List<Int> {
  if versions.size < 2 { return [] }
  ranked = versions.map(event => (revision_of(event).rank(), event.line))
  top = ranked.map(((rank, _)) => rank).max()
  ranked.filter_map(((rank, line)) => if rank != top { line } else { none })
}

// A STATUS that cancels just one of them is a difference even if it's dropped.
fn are_copies(a: Component, b: Component, dropped: Set<Text>) -> Bool {
  is_canceled(a) == is_canceled(b)
    and details.canonical(details.without(a, dropped))
      == details.canonical(details.without(b, dropped))
}

pub fn is_canceled(event: Component) -> Bool {
  claim result == says_canceled(event)

  event.all("STATUS").any(status => status.value.trim().upper_ascii() is "CANCELLED" | "CANCELED")
}
