// Covers a list of meetings with unbroken weekly runs and leftover single events.

pub const week = 7 * 24 * 60 * 60

// `start` is what the local clock shows, in seconds since 1970, so a week later is always the same
// time of day. Two meetings have the same `kind` if they agree in everything but their start.
pub data Meeting { kind: Size, start: Int }

// A weekly series with `interval` weeks between its meetings, or a single event if `count` is 1.
pub data Run { first: Meeting, interval: Int, count: Size }

// The meetings that a calendar shows for a run.
pub spec fn shown(run: Run) -> [(Int, Int)] {
  range_list(0, run.count).map(n => (run.first.kind, run.first.start + n * run.interval * week))
}

spec fn listed(meetings: [Meeting]) -> [(Int, Int)] {
  meetings.map(meeting => (meeting.kind, meeting.start))
}

// Leaves as few single events as it can, and then uses as few runs as it can. A run never steps
// over a meeting of the same kind, weekday and time of day.
pub fn cover(meetings: [Meeting], max_interval: Int) -> List<Run> {
  require max_interval >= 1

  // The runs show each meeting exactly as often as it was given, and nothing else.
  claim is_permutation(result.flat_map(run => shown(run)), listed(meetings))
  claim every run in result { run.count >= 1 and 1 <= run.interval <= max_interval }

  ordered = meetings.sorted_by(m => (m.kind, m.start.floor_mod(week), m.start))
  cut(ordered, max_interval)
}

fn cut(ordered: [Meeting], max_interval: Int) -> List<Run> {
  require max_interval >= 1
  claim result.flat_map(run => shown(run)) == listed(ordered)
  claim every run in result { run.count >= 1 and 1 <= run.interval <= max_interval }

  plans = best_plans(ordered, max_interval)
  var runs = List<Run>(), at = 0
  while at < ordered.size {
    // This holds whatever the plans say, so a bad plan could only cost extra runs.
    invariant runs.flat_map(run => shown(run)) == listed(ordered[..at])

    run = longest_run(ordered[at..], plans[at].first_count, max_interval)
    runs.push(run)
    at += run.count
  }

  runs
}

// Returns the longest run of at most `max_count` meetings that begins the list.
fn longest_run(meetings: [Meeting], max_count: Int, max_interval: Int) -> Run {
  require meetings.size >= 1, max_interval >= 1
  claim 1 <= result.count <= meetings.size and 1 <= result.interval <= max_interval
  claim shown(result) == listed(meetings[..result.count])

  first = meetings[0]
  single = Run { first, interval: 1, count: 1 }
  if max_count < 2 { return single }
  interval = interval_after(meetings, 0, max_interval) else return single

  var count = 2
  while count < max_count and interval_after(meetings, count - 1, max_interval) == interval {
    count += 1
  }

  Run { first, interval, count }
}

// Returns the weeks from the meeting at `at` to the next, if the two may share a series.
fn interval_after(meetings: [Meeting], at: Size, max_interval: Int) -> Int? {
  next = try meetings.get(at + 1)
  gap = next.start - meetings[at].start
  is_allowed = gap % week == 0 and 1 <= gap / week <= max_interval
  if is_allowed and next.kind == meetings[at].kind { gap / week } else { none }
}

// A way to cover the meetings from some position on, and the size of the run that it begins with.
data Plan { singles: Int, runs: Int, first_count: Int }

// Returns the best plan from each position. The only real choice is who gets a meeting where two
// evenly spaced stretches meet, so a run takes all of its stretch, all but the last, or just one.
fn best_plans(ordered: [Meeting], max_interval: Int) -> List<Plan> {
  var plans = List.filled(ordered.size + 1, Plan { singles: 0, runs: 0, first_count: 0 })
  var stretch = 0, next_interval: Int? = none
  for at in reverse 0..ordered.size {
    interval = interval_after(ordered, at, max_interval)
    stretch = if interval is none { 1 } else if interval == next_interval { stretch + 1 } else { 2 }
    next_interval = interval

    var best = plan_with(stretch, plans[at + stretch])
    for count in [max(stretch - 1, 1), 1] {
      plan = plan_with(count, plans[at + count])
      if (plan.singles, plan.runs) < (best.singles, best.runs) { best = plan }
    }

    plans[at] = best
  }

  plans
}

fn plan_with(first_count: Int, rest: Plan) -> Plan {
  Plan { singles: rest.singles + Int(first_count == 1), runs: rest.runs + 1, first_count }
}
