import ./fixtures { at_pace, day, morgon, today, vintage_of }

fn pushes(outlook: Outlook) -> Push? {
  if advice_for(outlook) is some(:push(push)) { push } else { none }
}

// Returns the year of the vintage to serve first, and that of the one that it waits behind.
fn waits(outlook: Outlook) -> (Int, Int)? {
  :serve_first(wait) = try advice_for(outlook) else return none
  (Int(wait.vintage), Int(wait.behind))
}

test "it suggests the fewest glasses that finish a vintage in time" {
  // In the 306 days that are left of 2027, 10.2 bottles go. The other 13.8 are 86.25 glasses, or
  // 1.97 a week.
  outlook = at_pace(morgon([vintage_of(2020, 2022, 2027, 24)]), 1)
  expect outlook.total_outlasting() == 14
  expect pushes(outlook)?.glasses_a_week == 2
  expect pushes(at_pace(morgon([vintage_of(2020, 2022, 2027, 25)]), 1))?.glasses_a_week == 3
}

test "to save a successor, it suggests pouring the vintage in its way, unless that keeps longer" {
  var wine = morgon([vintage_of(2018, 2020, 2025, 12), vintage_of(2024, 2025, 2027, 3)])
  wine.in_service = VintageId(2018)
  push = pushes(at_pace(wine, 1)) else panic("it should be pushed")
  expect (push.vintage, push.bottles, push.saved) == (VintageId(2018), 3, [VintageId(2024)])
  wine.vintages[0].window.through = 2027
  expect pushes(at_pace(wine, 1))?.vintage == VintageId(2018)
  wine.vintages[0].window.through = 2028
  expect waits(at_pace(wine, 1)) == (2024, 2018)
}

test "of several that wait, the one to serve first is the first to fade, and then the oldest" {
  var wine = morgon([
    vintage_of(2018, 2020, 2028, 6),
    vintage_of(2019, 2024, 2027, 6),
    vintage_of(2020, 2021, 2027, 6),
    vintage_of(2023, 2024, 2035, 60),
  ])
  wine.in_service = VintageId(2023)
  expect waits(at_pace(wine, each(0, 1))) == (2019, 2023)
}

test "a vintage that waits is left alone if it's safe, far off, too young or past its best" {
  (from, through, bottles) =
    each((2020, 2027, 1), (2020, 2029, 99), (2028, 2028, 99), (2020, 2026, 9))
  var wine = morgon([vintage_of(2019, from, through, bottles), vintage_of(2023, 2024, 2035, 6)])
  wine.in_service = VintageId(2023)
  expect waits(at_pace(wine, 1)) is none
}

test "a started vintage that is now too young is waited for only if it will be ready in time" {
  for (bottles, expected) in [(6, none), (12, some((2020, 2023)))] {
    var wine = morgon([
      vintage_of(2019, 2021, 2026, bottles),
      vintage_of(2020, 2021, 2028, 24),
      vintage_of(2023, 2028, 2035, 24),
    ])
    wine.in_service = VintageId(2023)
    expect waits(at_pace(wine, 1)) == expected
  }
}

test "nothing is pushed to save a vintage that is ahead of it, with less than a glass in all" {
  var wine = morgon([vintage_of(2019, 2021, 2027, 1), vintage_of(2023, 2024, 2035, 6)])
  wine.details.glass_size = 1000
  expect at_pace(wine, 0).outlasting(VintageId(2019)) == 1
  expect advice_for(at_pace(wine, 0)) is none
}

test "nothing is suggested that is safe, far off, too young or already past its best" {
  for (from, through, bottles) in [
    (2022, 2027, 10), (2022, 2029, 99), (2028, 2028, 99), (2022, 2026, 9),
  ] {
    expect advice_for(at_pace(morgon([vintage_of(2020, from, through, bottles)]), 1)) is none
  }
}

test "a vintage is suggested while it is ready, in the last 730 days of its best years" {
  for (from, on_day, is_suggested) in [
    (2022, "2027-01-01", false),
    (2022, "2027-01-02", true),
    (2028, "2027-12-31", false),
    (2028, "2028-01-01", true),
    (2022, "2028-12-31", true),
    (2022, "2029-01-01", false),
  ] {
    wine = morgon([vintage_of(2020, from, 2028, 99)])
    outlook = at_pace(wine, 1, on_day: day(on_day))
    expect (pushes(outlook) is not none) == is_suggested
  }
}

test "a last open bottle is suggested before its successor" {
  var wine = morgon([vintage_of(2019, 2021, 2027, 1), vintage_of(2020, 2022, 2027, 24)])
  wine.vintages[0].stock.draw(:poured, 120, 3, today)
  expect pushes(at_pace(wine, 1))?.vintage == VintageId(2019)
}

test "every bottle of a wine that doesn't sell outlasts its best years" {
  outlook = at_pace(morgon([vintage_of(2020, 2022, 2027, 500), vintage_of(2021, 2030, 2050, 4)]), 0)
  expect outlook.runs == [] and outlook.total_outlasting() == 504
  expect pushes(outlook) is some(Push { glasses_a_week: none, bottles: 500, .. })
}
