// Covers a list of meetings with unbroken weekly runs and leftover single events.
part proofs/runs

pub const week = 7 * 24 * 60 * 60

// `start` is what the local clock shows, in seconds since 1970, so a week later is always the same
// time of day. Two meetings have the same `kind` if they agree in everything but their start.
pub data Meeting { kind: Size, start: Int }

// A weekly series with `interval` weeks between its meetings, or a single event if `count` is 1.
pub data Run { first: Meeting, interval: Int, count: Size }

// The meetings that a calendar shows for a run. It spells out a week, in case `week` is wrong.
pub spec fn shown(run: Run) -> [(Int, Int)] {
  range_list(0, run.count).map(n => (run.first.kind, run.first.start + n * run.interval * 604_800))
}

pub spec fn listed(meetings: [Meeting]) -> [(Int, Int)] {
  meetings.map(meeting => (meeting.kind, meeting.start))
}

pub spec fn is_allowed(run: Run, max_interval: Int) -> Bool {
  run.count >= 1 and 1 <= run.interval <= max_interval
}

// Alike meetings on the same weekday and at the same time are together, with the earliest first.
spec fn is_lined_up(meetings: [(Int, Int)]) -> Bool {
  every j in 0..meetings.size {
    every i in 0..j {
      (kind, start) = meetings[i]
      (next_kind, next_start) = meetings[j]
      (kind, start.floor_mod(604_800), start)
        <= (next_kind, next_start.floor_mod(604_800), next_start)
    }
  }
}

spec fn singles_in(runs: [Run]) -> Int { runs.count(run => run.count == 1) }

// No other way to cut the same line of meetings has fewer singles, or as few in fewer runs.
spec fn is_best(runs: [Run], max_interval: Int) -> Bool {
  every other: List<Run> {
    if other.all(run => is_allowed(run, max_interval))
        and other.flat_map(run => shown(run)) == runs.flat_map(run => shown(run)) {
      (singles_in(runs), runs.size) <= (singles_in(other), other.size)
    }
  }
}

// Leaves as few single events as it can, and then uses as few runs as it can. A run never steps
// over a meeting of the same kind, weekday and time of day.
pub fn cover(meetings: [Meeting], max_interval: Int) -> List<Run> {
  require max_interval >= 1

  // The runs show each meeting exactly as often as it was given, and nothing else.
  claim is_permutation(result.flat_map(run => shown(run)), listed(meetings))
  claim every run in result { is_allowed(run, max_interval) }

  // As many meetings as possible stay in series.
  claim is_lined_up(result.flat_map(run => shown(run))) and is_best(result, max_interval)

  ordered = meetings.sorted_by(m => (m.kind, m.start.floor_mod(week), m.start))
  cut(ordered, max_interval)
}

fn cut(ordered: [Meeting], max_interval: Int) -> List<Run> {
  require max_interval >= 1
  claim result.flat_map(run => shown(run)) == listed(ordered)
  claim every run in result { is_allowed(run, max_interval) }
  claim is_best(result, max_interval)

  plans = best_plans(ordered, max_interval)
  var runs = List<Run>(), at = 0
  while at < ordered.size {
    // The runs so far show the meetings so far, and cost what the plan has used up.
    invariant runs.flat_map(run => shown(run)) == listed(ordered[..at])
    invariant singles_in(runs) + plans[at].singles == plans[0].singles
    invariant runs.size + plans[at].runs == plans[0].runs

    run = run_from(ordered, at, plans[at].first_count, max_interval)
    runs.push(run)
    at += run.count
  }

  proof none_beats_the_plan(ordered, plans, runs, max_interval)
  runs
}

fn run_from(ordered: [Meeting], at: Size, count: Size, max_interval: Int) -> Run {
  proved require max_interval >= 1, can_join(ordered, at, count, max_interval)
  claim result.count == count and is_allowed(result, max_interval)
  claim shown(result) == listed(ordered[at..at + count])

  first = ordered[at]
  if count == 1 { return Run { first, interval: 1, count } }
  interval = interval_after(ordered, at, max_interval) else panic("a plan's runs are evenly spaced")
  proof joined_are_evenly_spaced(ordered, at, count, max_interval)
  Run { first, interval, count }
}

// Returns the weeks from the meeting at `at` to the next, if the two may share a series.
fn interval_after(meetings: [Meeting], at: Size, max_interval: Int) -> Int? {
  claim result == weeks_after(meetings, at, max_interval)

  next = try meetings.get(at + 1)
  gap = next.start - meetings[at].start
  fits = gap % week == 0 and 1 <= gap / week <= max_interval
  if fits and next.kind == meetings[at].kind { gap / week } else { none }
}

// A way to cover the meetings from some position on, and the size of the run that it begins with.
data Plan { singles: Int, runs: Int, first_count: Int }

// Returns the best plan from each position. The only real choice is who gets a meeting where two
// evenly spaced stretches meet, so a run takes all of its stretch, all but the last, or just one.
fn best_plans(ordered: [Meeting], max_interval: Int) -> List<Plan> {
  claim are_best_from(ordered, result, 0, max_interval)

  var plans = List.filled(ordered.size + 1, Plan { singles: 0, runs: 0, first_count: 0 })
  var stretch = 0, next_interval: Int? = none
  for at in reverse 0..ordered.size {
    invariant are_best_from(ordered, plans, at, max_interval)
    invariant next_interval == weeks_after(ordered, at, max_interval)
    invariant at == ordered.size or is_stretch(ordered, at, stretch, max_interval)

    // No plan from inside a stretch is cheaper than both of those from its end.
    invariant every inside in at..at + stretch {
      cost(plans[inside]) >= cost(plans[at + stretch - 1])
        or cost(plans[inside]) >= cost(plans[at + stretch])
    }

    interval = interval_after(ordered, at, max_interval)
    stretch = if interval is none { 1 } else if interval == next_interval { stretch + 1 } else { 2 }
    next_interval = interval

    var best = plan_with(stretch, plans[at + stretch])
    for count in [max(stretch - 1, 1), 1] {
      plan = plan_with(count, plans[at + count])
      if (plan.singles, plan.runs) < (best.singles, best.runs) { best = plan }
    }

    plans[at] = best
  }

  plans
}

fn plan_with(first_count: Int, rest: Plan) -> Plan {
  Plan { singles: rest.singles + Int(first_count == 1), runs: rest.runs + 1, first_count }
}
