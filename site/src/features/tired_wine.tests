// Bottles that have been open for longer than their wine keeps, on every screen.
import test_tabs { css, in_row, wait }
import ../helpers { cellar_of, lay_down, open_first_wine, open_with, texts_at }
import ../rules/cellar { Cellar }
import ../rules/fixtures { day, today }
import ../rules/parties
import ../rules/service
import ../rules/stock { Count }
import ../rules/wine { Details }

with test_tabs

const too_long = "That wine has been open too long to pour, and is the kitchen's."

// Beside its sealed bottles, Morgon 2021 has an open one with 390 ml left.
fn morgon_opened_on(opened_on: Str, sealed: Count) -> Cellar {
  var cellar = cellar_of(Details { name: "Morgon", glass_price: 8 })
  lay_down(edit cellar, 2021, (2022, 2030), 44, sealed + 1, on_day: day(opened_on))
  service.draw(edit cellar, day(opened_on), cellar.wines[0].vintages[0].id, :poured, 360)
  cellar
}

test "a glass passes over a bottle once it is tired, and cooking finishes it" {
  tab = open_with(morgon_opened_on("2027-02-26", 6), "/")
  tab.click("Pour a glass of Morgon 2021")
  expect tab.texts(css(".open-bottles .left")) == ["270 ml left"]
  expect tab.texts(css(".offers small")) == ["6 free, next from Rack · 270 ml open"]
  wait(24h)
  expect tab.texts(css(".offers small")) == ["6 free, next from Rack"]
  tab.click("Pour a glass of Morgon 2021")
  expect tab.texts(css(".open-bottles .left")) == ["270 ml left", "630 ml left"]
  tab.click("Send Morgon 2021 to the kitchen")
  tab.type("Milliliters", "400")
  expect tab.is_visible("This comes from what is open, and leaves 500 ml.")
  tab.click("Record")
  expect texts_at(tab, "/daybook?show=bottles", "tbody td").chunks(7).map(it => it.join("|"))
    == ["Mar 2, 2027|Morgon 2021|120|130|0|500|750", "Feb 26, 2027|Morgon 2021|480|270|0|0|750"]
}

test "the form for pouring leaves tired wine out of its preview, and refuses it" {
  tab = open_first_wine(morgon_opened_on("2027-02-25", 1))
  expect tab.is_visible("390 ml has been open too long to pour, and is the kitchen's.")
  tab.click("Pour")
  expect tab.is_visible("This opens 1 bottle, and leaves 630 ml open.")
  tab.type("Milliliters", "751")
  expect tab.is_visible("That is more than there is to serve.")
  tab.click("Record")
  expect tab.texts(css("form .alert"))
    == ["Only 750 ml of it can be poured. The rest has been open too long, and is the kitchen's."]
}

test "a bottle is tired by its own wine's days" {
  var cellar = morgon_opened_on("2027-02-20", 0)
  cellar.wines[0].details.keeps_days = 9
  tab = open_with(cellar, "/")
  tab.click("Pour a glass of Morgon 2021")
  tab.click("Use the open Morgon 2021")
  tab.click("Record")
  expect tab.texts(css(".offers small")) == ["150 ml open"]
  expect texts_at(tab, "/forecast", ".lane .year") == ["2021"]
  wait(24h)
  expect tab.count(css(".lane")) == 0
}

test "a vintage with only tired wine is the kitchen's, except on a day when it's still good" {
  var cellar = morgon_opened_on("2027-02-20", 0)
  lay_down(edit cellar, 2023, (2024, 2030), 42, 24)
  tab = open_with(cellar, "/")
  expect texts_at(tab, "/list", ".carte .name") == ["Morgon 2023", "Morgon 2023"]
  expect tab.texts(css(`[aria-label="For the kitchen"] li`)) == ["Morgon 2021"]
  expect texts_at(tab, "/forecast", ".lane .year") == ["2023"]
  tab.click("Morgon")
  expect tab.texts(css(".vintage .badge")) == ["For the kitchen", "On the list"]
  expect tab.is_disabled(in_row("2021", "Pour")) and not tab.is_disabled(in_row("2021", "Cook"))
  expect texts_at(tab, "/", ".offers strong") == ["Morgon 2023"]
  tab.click("Use the open Morgon 2021")
  tab.click("Record")
  expect tab.texts(css("form .alert")) == [too_long]
  tab.click("Cancel")

  tab.click("Still good: Morgon 2021")
  expect texts_at(tab, "/list", `[aria-label="Au verre"] .name`) == ["Morgon 2021"]
  expect texts_at(tab, "/forecast", ".lane .year") == ["2021", "2023"]
  tab.click("Tonight")
  tab.click("Pour a glass of Morgon 2021")
  expect tab.texts(css(".open-bottles .left")) == ["270 ml left"]
  wait(24h)
  expect tab.texts(css(".offers strong")) == ["Morgon 2023"]
  expect texts_at(tab, "/list", `[aria-label="For the kitchen"] li`) == ["Morgon 2021"]
}

test "a vintage with tired wine and reserved bottles is all reserved, and off the list" {
  var cellar = morgon_opened_on("2027-02-20", 6)
  lay_down(edit cellar, 2023, (2024, 2030), 42, 24)
  party = parties.add(edit cellar, "Wedding", today)
  parties.reserve(edit cellar, today, party, cellar.wines[0].vintages[0].id, 6)
  tab = open_with(cellar, "/list")
  expect tab.texts(css(".carte .name")) == ["Morgon 2023", "Morgon 2023"]
  expect tab.texts(css("aside h3")) == ["All reserved"]
  expect texts_at(tab, "/", ".shares b") == ["390 ml"]
}

test "a form for pouring is refused if the bottle has tired since it was opened" {
  tab = open_first_wine(morgon_opened_on("2027-02-26", 0))
  tab.click("Pour")
  wait(24h)
  tab.click("Record")
  expect tab.texts(css("form .alert")) == [too_long]
}
