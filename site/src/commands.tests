import test_tabs { css }
import ./helpers { cellar_of, lay_down, open_cellar, open_with }
import ./rules/wine { Details }

with test_tabs

test "the keyboard undoes a sale, and finds a wine" {
  tab = open_cellar("/")
  tab.click("Sell a bottle of Tavel 2024")
  tab.press("ctrl+z")
  expect tab.is_visible("68 bottles")
  tab.press("ctrl+k")
  tab.type(css("dialog input"), "duval")
  tab.press("enter")
  expect tab.texts(css("h1")) == ["Morgon"]
}

test "the keyboard undoes the last 30 changes and no more, and redoes one" {
  set_time_limit(2m)
  var cellar = cellar_of(Details { name: "Chinon" })
  lay_down(edit cellar, 2022, (2023, 2030), 36, 40)
  tab = open_with(cellar, "/")
  for _ in 0..31 { tab.click("Sell a bottle of Chinon 2022") }
  for _ in 0..31 { tab.press("ctrl+z") }
  expect tab.texts(css(".stats dd"))[..2] == ["39 bottles", "1 bottle"]
  tab.press("ctrl+shift+z")
  expect tab.texts(css(".stats dd"))[..2] == ["38 bottles", "2 bottles"]
}
