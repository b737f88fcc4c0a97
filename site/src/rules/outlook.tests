import ./chart { Scale, lanes }
import ./drawn_wines { Few, SomeDrawn, wine_from }
import ./fixtures { at_pace, day, morgon, today, vintage_of }
import ./ids { PartyId }
import ./wine_list { bottle_line, glass_line }

test "a party's bottles are left out, which widens the gap" {
  var wine = morgon([vintage_of(2020, 2022, 2030, 18), vintage_of(2025, 2028, 2035, 6)])
  wine.vintages[0].stock.reserve(PartyId(1), 6)
  outlook = at_pace(wine, 6)
  [gap] = outlook.gaps() else panic("there should be one gap")
  expect (gap.from, gap.until) == (day("2027-04-30").day_number(), day("2028-01-01").day_number())

  // The gap is 246 days long, and a bottle lasts five.
  expect outlook.bottles_to_bridge(gap) == 50
}

// Each is a vintage's year, and the days from today on which it begins and has run out.
fn spans(outlook: Outlook) -> List<(Int, Int, Int)> {
  now = outlook.today.day_number()
  outlook.runs.map(run => (Int(run.lot.vintage), run.from - now, run.until - now))
}

test "open wine is used up before the successor starts, with or without sealed bottles" {
  // At a bottle a month, 25 ml go each day.
  for (bottles, cooked_ml, days) in [(2, 250, 50), (1, 250, 20), (1, 630, 5)] {
    var wine = morgon([vintage_of(2019, 2021, 2028, bottles), vintage_of(2022, 2024, 2031, 6)])
    wine.vintages[0].stock.draw(:cooked, cooked_ml, 3, today)
    expect spans(at_pace(wine, 1)) == [(2019, 0, days), (2022, days, days + 180)]
  }
}

test "less than a glass at the bottom of the last bottle is left out" {
  var wine = morgon([vintage_of(2019, 2021, 2028, 1), vintage_of(2022, 2024, 2031, 6)])
  wine.vintages[0].stock.draw(:cooked, 631, 3, today)
  expect spans(at_pace(wine, 1)) == [(2022, 0, 180)]
}

test "with nothing open, the projection starts with the vintage on the list" (
  drawn: List<(Few, Few, Few)>,
  first: Few,
) {
  var wine = morgon([])
  for i, (wait, span, bottles) in drawn[..min(drawn.size, 20)] {
    wine.vintages.push(vintage_of(2000 + i, 2025 + wait, 2025 + wait + span, bottles))
  }

  wine.in_service = VintageId(2000 + first)
  current = at_pace(wine, 2).runs.first_where(run => run.from == today.day_number())
  expect current?.lot.vintage == wine.bottle_vintage(today)?.id
}

// The list can't show the 2019, but to start the 2022 first would leave the 2019 unfinished.
test "a last open bottle goes first, even if the wine isn't listed by the glass" {
  var wine = morgon([vintage_of(2019, 2021, 2028, 1), vintage_of(2022, 2024, 2031, 6)])
  wine.details.glass_price = none
  wine.vintages[0].stock.draw(:cooked, 250, 3, today)
  expect bottle_line(wine, today)?.vintage.id == VintageId(2022)
  expect glass_line(wine, today) is none
  expect spans(at_pace(wine, 1)) == [(2019, 0, 20), (2022, 20, 200)]
}

test "of the ready vintages, only those down to their open wine go before the listed bottle" (
  drawn: SomeDrawn,
  in_service: Few,
  has_glass_price: Bool,
) {
  var wine = wine_from(drawn, in_service)
  if not has_glass_price { wine.details.glass_price = none }
  ready = wine.vintages.filter(it => it.window.from <= today.year)
  last_open =
    ready.filter(it => it.stock.free() == 0 and it.stock.open_ml() >= 120).map(it => it.id)
  runs = at_pace(wine, 2).runs
  served = runs.map(run => run.lot.vintage).filter(id => ready.any(it => it.id == id))
  expect Set.of(served[..last_open.size]) == Set.of(last_open)
  expect served.get(last_open.size) == bottle_line(wine, today)?.vintage.id

  current = runs.first_where(run => run.from == today.day_number())?.lot.vintage
  expect current == served.first()
  if has_glass_price { expect current == glass_line(wine, today)?.vintage.id }
}

test "at any pace, the gaps are the days with nothing ready to serve and a vintage to come" (
  drawn: SomeDrawn,
  in_service: Few,
  bottles_a_month: Few,
) {
  outlook = at_pace(wine_from(drawn, in_service), bottles_a_month)
  (gaps, now) = (outlook.gaps(), today.day_number())
  for on_day in now..now + 800 {
    left = outlook.lots.filter(lot => on_day < (outlook.run_of(lot.vintage)?.until else on_day + 1))
    is_dry = not left.is_empty() and left.all(lot => on_day < lot.ready)
    expect gaps.any(gap => gap.from <= on_day < gap.until) == is_dry
  }

  drawn_gaps = lanes(outlook, Scale(today, 20)).filter(lane => lane.gap is not none)
  expect drawn_gaps.map(lane => lane.vintage) == gaps.map(gap => gap.next)
}
