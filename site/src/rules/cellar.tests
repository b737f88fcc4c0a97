fn ready_in(year: Year?, from: Year) -> VintageDetails {
  VintageDetails { year, window: DrinkingWindow { from, through: 2040 }, price: 40 }
}

test "a wine is entered once, however it is typed" {
  var cellar = Cellar("Chez Nous")
  id = cellar.add_wine(Details { name: " Morgon " })
  expect cellar.wines[0].details.name == "Morgon"
  expect cellar.add_wine(Details { name: "MORGON" }) fails Refusal.wine_exists
  expect cellar.add_wine(Details { name: " " }) fails Refusal.no_name
  _ = cellar.add_wine(Details { name: "Morgon", bottle_size: 1500 })
  cellar.change_wine(id, Details { name: "Morgon", region: "Beaujolais" })
  expect cellar.wines.map(wine => wine.details.region) == ["Beaujolais", ""]
}

test "a wine has each year once, in order, and keeps its bottle size" {
  var cellar = Cellar("Chez Nous")
  id = cellar.add_wine(Details { name: "Morgon" })
  newer = cellar.add_vintage(id, ready_in(2022, 2024))
  _ = cellar.add_vintage(id, ready_in(2020, 2022))
  expect cellar.wines[0].vintages.map(vintage => vintage.name()) == ["2020", "2022"]
  expect cellar.add_vintage(id, ready_in(2020, 2022)) fails Refusal.vintage_exists
  expect cellar.change_vintage(newer, ready_in(2020, 2022)) fails Refusal.vintage_exists
  expect cellar.add_vintage(id, ready_in(2025, 2024)) fails Refusal.ready_before_harvest
  magnum = Details { name: "Morgon", bottle_size: 1500 }
  expect cellar.change_wine(id, magnum) fails Refusal.bottle_size_is_fixed
}

test "going back to the daybook's pace keeps her last figure as her guess" {
  var cellar = Cellar("Chez Nous")
  id = cellar.add_wine(Details { name: "Morgon" })
  cellar.set_pace(id, 9)
  expect (cellar.wines[0].prefers_estimate, cellar.wines[0].details.estimate) == (true, 9)
  cellar.set_pace(id, none)
  expect (cellar.wines[0].prefers_estimate, cellar.wines[0].details.estimate) == (false, 9)
}

test "a wine that has been removed gets neither a pace nor a price by the glass" {
  var cellar = Cellar("Chez Nous")
  id = cellar.add_wine(Details { name: "Morgon" })
  cellar.remove_wine(id)
  expect cellar.set_pace(id, 9) fails Refusal.missing
  expect cellar.list_by_the_glass(id, 8) fails Refusal.missing
}
