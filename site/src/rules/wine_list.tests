import ./fixtures { day, morgon, rack, today, vintage_of }
import ./ids { PartyId, VintageId }

fn listed(wine: Wine, on_day: Date) -> (List<Text>, List<Text>) {
  (
    by_the_bottle([wine], on_day).map(line => line.vintage.name()),
    by_the_glass([wine], on_day).map(line => line.vintage.name()),
  )
}

fn standings(wine: Wine) -> List<Standing> {
  wine.vintages.map(it => standing(wine, it, none, today))
}

test "the list skips what is gone, reserved or too young" {
  var wine = morgon([
    vintage_of(2018, 2020, 2027, 1),
    vintage_of(2019, 2021, 2028, 6),
    vintage_of(2020, 2022, 2030, 6),
    vintage_of(2021, 2023, 2031, 6),
    vintage_of(2025, 2028, 2029, 6),
    vintage_of(2026, 2028, 2030, 0),
  ])
  wine.vintages[0].stock.sell(rack, 1)
  wine.vintages[1].stock.reserve(PartyId(1), 6)
  expect listed(wine, today) == (["2020"], ["2020"])
  expect standings(wine) == [:gone, :reserved, :listed, :waiting, :too_young, :awaited]
  expect wine.vintages.filter(it => waits_its_turn(wine, it, today)).map(it => it.name())
    == ["2021"]

  // Being the coup de cœur lists only the one that was waiting.
  expect wine.vintages.map(it => standing(wine, it, it.id, today))
    == [:gone, :reserved, :listed, :listed, :too_young, :awaited]
}

test "a kept vintage is for the kitchen, unless it is gone or has never had a bottle" {
  var wine = morgon([
    vintage_of(2018, 2020, 2027, 1),
    vintage_of(2019, 2021, 2028, 6),
    vintage_of(2020, 2022, 2030, 6),
    vintage_of(2025, 2028, 2029, 6),
    vintage_of(2026, 2027, 2030, 0),
  ])
  wine.vintages[0].stock.sell(rack, 1)
  wine.vintages[1].stock.reserve(PartyId(1), 6)
  for edit vintage in wine.vintages { vintage.stock.set_kept(true) }
  expect listed(wine, today) == ([], [])
  expect standings(wine) == [:gone, :kitchen, :kitchen, :kitchen, :awaited]
}

test "a vintage joins the list on the first day of its window, and stays after the last" {
  wine = morgon([vintage_of(2025, 2028, 2029, 6)])
  expect listed(wine, day("2027-12-31")) == ([], [])
  expect listed(wine, day("2028-01-01")) == (["2025"], ["2025"])
  expect listed(wine, day("2030-01-01")) == (["2025"], ["2025"])
}

test "the vintage that fades first is served, unless another is in service" {
  var wine = morgon([vintage_of(2018, 2022, 2035, 6), vintage_of(2021, 2023, 2028, 6)])
  expect listed(wine, today) == (["2021"], ["2021"])
  wine.in_service = VintageId(2018)
  expect listed(wine, today) == (["2018"], ["2018"])
}

test "a last open bottle is listed by the glass until it has less than a glass" {
  var wine = morgon([vintage_of(2019, 2021, 2028, 1), vintage_of(2020, 2022, 2030, 6)])
  wine.in_service = VintageId(2020)
  wine.vintages[0].stock.draw(:poured, 630, 3, today)
  expect listed(wine, today) == (["2020"], ["2019"])
  wine.vintages[0].stock.draw(:cooked, 1, 3, today)
  expect listed(wine, today) == (["2020"], ["2020"])
  expect standings(wine) == [:last_drops, :listed]
}

test "of two vintages that fade together, the older is served" {
  wine = morgon([vintage_of(2021, 2023, 2030, 6), vintage_of(2019, 2023, 2030, 6)])
  expect listed(wine, today) == (["2019"], ["2019"])
}

test "a vintage whose sealed bottles are all reserved is listed only while a glass is open" {
  var wine = morgon([vintage_of(2019, 2021, 2028, 7)])
  wine.vintages[0].stock.reserve(PartyId(1), 6)
  wine.vintages[0].stock.draw(:poured, 630, 3, today)
  expect listed(wine, today) == ([], ["2019"])
  wine.vintages[0].stock.draw(:cooked, 1, 3, today)
  expect listed(wine, today) == ([], [])
  expect standings(wine) == [:reserved]
}
