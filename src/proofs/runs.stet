// Why the plans are the best ones.
part of runs

spec fn weeks_after(ordered: [Meeting], at: Int, max_interval: Int) -> Int? {
  if at < 0 or at + 1 >= ordered.size or ordered[at].kind != ordered[at + 1].kind { return none }
  gap = ordered[at + 1].start - ordered[at].start
  if gap % week == 0 and 1 <= gap / week <= max_interval { gap / week } else { none }
}

// Whether the `count` meetings from `at` on may be one run.
spec fn can_join(ordered: [Meeting], at: Int, count: Int, max_interval: Int) -> Bool {
  interval = weeks_after(ordered, at, max_interval)
  0 <= at < at + count <= ordered.size
    and (count == 1 or interval is not none)
    and every i in at..at + count - 1 { weeks_after(ordered, i, max_interval) == interval }
}

// Whether they're the longest such run.
spec fn is_stretch(ordered: [Meeting], at: Int, count: Int, max_interval: Int) -> Bool {
  interval = weeks_after(ordered, at, max_interval)
  can_join(ordered, at, count, max_interval)
    and (interval is none or weeks_after(ordered, at + count - 1, max_interval) != interval)
}

spec fn cost(plan: Plan) -> (Int, Int) { (plan.singles, plan.runs) }

spec fn cost_with(count: Int, rest: Plan) -> (Int, Int) {
  (rest.singles + if count == 1 { 1 } else { 0 }, rest.runs + 1)
}

// The plan at `at` can be followed, and no other first run would be cheaper.
spec fn is_best_at(ordered: [Meeting], plans: [Plan], at: Int, max_interval: Int) -> Bool {
  if not (0 <= at < ordered.size < plans.size) { return false }
  first_count = plans[at].first_count
  can_join(ordered, at, first_count, max_interval)
    and cost(plans[at]) == cost_with(first_count, plans[at + first_count])
    and every end in at + 1..ordered.size + 1 {
      if can_join(ordered, at, end - at, max_interval) {
        cost(plans[at]) <= cost_with(end - at, plans[end])
      }
    }
}

spec fn are_best_from(ordered: [Meeting], plans: [Plan], from: Int, max_interval: Int) -> Bool {
  plans.size == ordered.size + 1
    and cost(plans[ordered.size]) == (0, 0)
    and every at in from..ordered.size { is_best_at(ordered, plans, at, max_interval) }
}

proof fn joined_are_evenly_spaced(ordered: [Meeting], at: Int, count: Int, max_interval: Int) {
  require can_join(ordered, at, count, max_interval)
  claim every i in at..at + count {
    ordered[i].kind == ordered[at].kind
      and ordered[i].start
        == ordered[at].start + (i - at) * (weeks_after(ordered, at, max_interval) else 0) * week
  }

  if count > 1 {
    joined_are_evenly_spaced(ordered, at, count - 1, max_interval)
  }
}

proof fn shown_can_join(ordered: [Meeting], at: Int, run: Run, max_interval: Int) {
  require is_allowed(run, max_interval), 0 <= at, at + run.count <= ordered.size
  require shown(run) == listed(ordered[at..at + run.count])
  claim can_join(ordered, at, run.count, max_interval)
}

proof fn plan_is_cheapest(
  ordered: [Meeting],
  plans: [Plan],
  at: Int,
  other: [Run],
  max_interval: Int,
) {
  require are_best_from(ordered, plans, 0, max_interval), 0 <= at <= ordered.size
  require other.all(run => is_allowed(run, max_interval))
  require other.flat_map(run => shown(run)) == listed(ordered[at..])
  claim cost(plans[at]) <= (singles_in(other), other.size)
  decreases other.size

  // The plan is as cheap as any first run followed by the plan for the rest.
  if other.size > 0 {
    first = other[0]
    rest = other[1..]
    prove other.flat_map(run => shown(run)) == shown(first) + rest.flat_map(run => shown(run))
    shown_can_join(ordered, at, first, max_interval)
    plan_is_cheapest(ordered, plans, at + first.count, rest, max_interval)
  }
}

proof fn none_beats_the_plan(ordered: [Meeting], plans: [Plan], runs: [Run], max_interval: Int) {
  require are_best_from(ordered, plans, 0, max_interval)
  require runs.flat_map(run => shown(run)) == listed(ordered)
  require cost(plans[0]) == (singles_in(runs), runs.size)
  claim is_best(runs, max_interval)

  prove every other: List<Run> {
    if other.all(run => is_allowed(run, max_interval))
        and other.flat_map(run => shown(run)) == listed(ordered) {
      cost(plans[0]) <= (singles_in(other), other.size)
    }
  } by {
    plan_is_cheapest(ordered, plans, 0, other, max_interval)
  }
}
