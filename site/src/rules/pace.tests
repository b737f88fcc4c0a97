import ./fixtures { day, morgon, today, vintage_of }
import ./history { was_drawn_on }
import ./ids { VintageId }
import ./journal { Journal, Movement }

fn entry(on_day: Str, movement: Movement, bottles: Int) -> Entry {
  Entry { day: day(on_day), vintage: VintageId(2020), movement, ml: bottles * 750 }
}

fn histories_of(entries: [Entry]) -> Histories {
  var journal = Journal()
  for it in entries { journal.note(it.day, it.vintage, it.movement, it.ml) }
  Histories(journal, today)
}

test "the pace counts what is served, and not parties, breakages, today or long ago" {
  wine = morgon([vintage_of(2020, 2022, 2030, 10)])
  entries = [
    entry("2026-11-30", :sold, 50),
    entry("2026-12-01", :sold, 5),
    entry("2027-01-05", :poured, 2),
    entry("2027-01-06", :party, 12),
    entry("2027-01-07", :lost, 3),
    entry("2027-02-27", :discarded, 1),
    entry("2027-02-28", :cooked, 1),
    entry("2027-03-01", :sold, 20),
  ]
  used = usage(wine, histories_of(entries), today)
  expect used == Usage { ml: 9 * 750, days: 90 }
  expect was_drawn_on(wine, histories_of(entries), today)
  expect pace_of(wine, used) == Pace { ml_a_month: 3 * 750, is_estimate: false }
  expect pace_of(Wine { ..wine, prefers_estimate: true }, used).ml_a_month == 6 * 750
}

test "days before the delivery and after the last bottle don't slow the pace" {
  wine = morgon([vintage_of(2020, 2022, 2030, 0)])
  entries = [entry("2027-01-01", :delivered, 12), entry("2027-01-30", :sold, 12)]
  expect usage(wine, histories_of(entries), today) == Usage { ml: 12 * 750, days: 30 }
  expect was_drawn_on(wine, histories_of(entries), today)
}

test "nor do days on which it was too young" {
  expect usage(morgon([vintage_of(2020, 2027, 2030, 6)]), histories_of([]), today).days == 31 + 28
  expect usage(morgon([vintage_of(2020, 2028, 2030, 6)]), histories_of([]), today).days == 0
}

test "a last open bottle counts while it's ready, has a glass and keeps" {
  // It was opened on November 25, and the pace goes back to December 1.
  for (from, poured, keeps_days, days) in [
    (2022, 630, 40, 35), (2022, 631, 40, 0), (2027, 630, 40, 4), (2022, 630, 6, 1),
    (2022, 630, 5, 0),
  ] {
    var wine = morgon([vintage_of(2020, from, 2030, 1)])
    wine.details.keeps_days = keeps_days
    wine.vintages[0].stock.draw(:poured, poured, keeps_days, day("2026-11-25"))
    expect usage(wine, histories_of([]), today).days == days
  }
}

test "her estimate stands in for the first four weeks" {
  expect pace_of(morgon([]), Usage { ml: 0, days: 27 })
    == Pace { ml_a_month: 4500, is_estimate: true }
  expect pace_of(morgon([]), Usage { ml: 0, days: 28 })
    == Pace { ml_a_month: 0, is_estimate: false }
}
