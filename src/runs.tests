fn in_weeks(weeks: [Int]) -> List<Meeting> { weeks.map(n => Meeting { kind: 0, start: n * week }) }

// Shows each run as its first week, its interval and its count.
fn runs_of(weeks: [Int], max_interval: Int = 1) -> List<(Int, Int, Int)> {
  cover(in_weeks(weeks), max_interval)
    .map(run => { (run.first.start / week, run.interval, Int(run.count)) })
}

test "a gap ends a run" {
  expect runs_of([]).is_empty()
  expect runs_of([0, 1, 2, 4, 6, 7]) == [(0, 1, 3), (4, 1, 1), (6, 1, 2)]
}

test "the meetings may come in any order, before 1970 too" {
  expect runs_of([1, -2, 0, -1]) == [(-2, 1, 4)]
}

test "two meetings at the same time both stay" {
  expect runs_of([0, 1, 1, 2]) == [(0, 1, 2), (1, 1, 2)]
}

test "a longer interval is used only where it's allowed" {
  expect runs_of([0, 2, 4]) == [(0, 1, 1), (2, 1, 1), (4, 1, 1)]
  expect runs_of([0, 2, 4], 2) == [(0, 2, 3)]
}

test "a run gives up its last meeting to save a single one" {
  expect runs_of([0, 1, 2, 4], 2) == [(0, 1, 2), (2, 2, 2)]
}

test "each kind, weekday and time of day has its own runs" {
  var meetings = List<Meeting>()
  for n in 0..3 {
    meetings.push(Meeting { kind: 0, start: n * week })
    meetings.push(Meeting { kind: 0, start: n * week + 1 })
    meetings.push(Meeting { kind: 1, start: (n + 3) * week })
  }

  expect cover(meetings, 9).map(run => run.count) == [3, 3, 3]
}

// Tries every way to cut the weeks into runs, and returns the fewest singles and then runs.
fn least_cost(weeks: [Int], max_interval: Int) -> (Int, Int) {
  if weeks.is_empty() { return (0, 0) }
  var costs = List<(Int, Int)>()
  for count in 1..=weeks.size {
    if count > 1 {
      gap = weeks[count - 1] - weeks[count - 2]
      if gap > max_interval or gap != weeks[1] - weeks[0] { break }
    }

    (singles, runs) = least_cost(weeks[count..], max_interval)
    costs.push((singles + Int(count == 1), runs + 1))
  }

  costs.sorted()[0]
}

test "no other way to cut any 12 weeks leaves fewer singles, or as few in fewer runs" {
  max_interval = each(1, 2, 3, 12)
  for pattern in 0..4096 {
    var weeks = List<Int>()
    for n in 0..12 {
      if ((pattern >> n) & 1) == 1 { weeks.push(n) }
    }

    runs = cover(in_weeks(weeks), max_interval)
    expect (runs.count(run => run.count == 1), Int(runs.size)) == least_cost(weeks, max_interval)
  }
}
