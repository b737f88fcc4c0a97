fn lot(id: Int, bottles: Int, ready: Int, fades: Int = 9999) -> Lot {
  Lot { vintage: VintageId(id), ml: bottles * 750, ready, fades }
}

fn spans(runs: [Run]) -> List<(Int, Int, Int)> {
  runs.map(run => (Int(run.lot.vintage), run.from, run.until))
}

// Six bottles a month is one every five days.
const six_a_month = 4500

test "a successor takes over on the day that its elder runs out" {
  runs = project([lot(1, 12, 0), lot(2, 6, 160)], 100, six_a_month)
  expect spans(runs) == [(1, 100, 160), (2, 160, 190)]
  expect gaps(runs, 100) == []
}

test "a ready vintage goes before a young one, and what remains of the wait is a gap" {
  runs = project([lot(1, 6, 100), lot(2, 12, 0)], 0, six_a_month)
  expect spans(runs) == [(2, 0, 60), (1, 100, 130)]
  expect gaps(runs, 0) == [Gap { from: 60, until: 100, next: VintageId(1) }]
}

test "a vintage that has begun isn't interrupted by one that becomes ready" {
  expect spans(project([lot(1, 6, 10), lot(2, 12, 0)], 0, six_a_month)) == [(2, 0, 60), (1, 60, 90)]
}

test "bottles outlast their window if their turn comes too late" {
  lots = [lot(1, 12, 0, fades: 60), lot(2, 12, 0, fades: 85), lot(3, 2, 0, fades: 90)]
  runs = project(lots, 0, six_a_month)
  expect runs.map(run => run.outlasting_ml(six_a_month)) == [0, 7 * 750, 2 * 750]
}

expect project([], 0, six_a_month) == []

type Few = Int where 1 <= it <= 40

test "it agrees with serving the wine a day at a time" (drawn: List<(Few, Few, Few)>, daily: Few) {
  var lots = List<Lot>()
  for id, (ml, ready, good_days) in drawn {
    lots.push(Lot { vintage: VintageId(id), ml, ready: ready - 10, fades: ready - 10 + good_days })
  }

  var left = lots.map(it => it.ml), served_late = lots.map(_ => 0)
  var expected = List<(Int, Int, Int)>(), expected_gaps = List<Gap>(), dry_days = 0, day = 0
  while left.any(ml => ml > 0) {
    id = lots.find_where(it => it.ready <= day and left[Int(it.vintage)] > 0) else {
      dry_days += 1
      day += 1
      continue
    }

    from = day
    dry_from = expected.last()?.2 else 0
    if dry_from < from {
      expected_gaps.push(Gap { from: dry_from, until: from, next: VintageId(id) })
    }

    while left[id] > 0 {
      served = min(daily, left[id])
      left[id] -= served
      if day >= lots[id].fades { served_late[id] += served }
      day += 1
    }

    expected.push((id, from, day))
  }

  runs = project(lots, 0, daily * 30)
  expect spans(runs) == expected
  expect gaps(runs, 0) == expected_gaps
  expect gaps(runs, 0).sum(gap => gap.until - gap.from) == dry_days
  for run in runs {
    expect run.outlasting_ml(daily * 30) == served_late[Int(run.lot.vintage)]
  }
}
