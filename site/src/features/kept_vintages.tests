// Vintages that she keeps for the kitchen, on every screen.
import test_tabs { css, in_row, open_tab, wait }
import ../helpers {
  cellar_with_a_faded_tavel, cellar_with_a_kept_chinon, cellar_of, choose, lay_down,
  open_first_wine, open_with, texts_at,
}
import ../rules/fixtures { day, today }
import ../rules/parties
import ../rules/service
import ../rules/wine { Details }

with test_tabs

const keep = "Keep it for the kitchen"
const give_back = "Give it back to the dining room"
const is_kept = "This vintage is kept for the kitchen, so it can't be sold, poured or reserved."

test "a kept vintage leaves the dining room to its successor" {
  var cellar = cellar_with_a_faded_tavel()
  _ = parties.add(edit cellar, "Wedding", today)
  service.open_bottle(edit cellar, today, cellar.wines[0].vintages[0].id)
  tab = open_first_wine(cellar)
  choose(tab, "2020", keep)
  expect tab.texts(css(".vintage .badge")) == ["For the kitchen", "Past its best", "On the list"]
  expect ["Sell", "Pour", "Cook"].map(it => tab.is_disabled(in_row("2020", it)))
    == [true, true, false]
  expect tab.has_text(css("[aria-label='2020']"), is_kept)
  expect tab.texts(css(".lane .year")) == ["2025"]
  expect texts_at(tab, "/list", ".carte .name") == ["Tavel 2025", "Tavel 2025"]
  expect tab.texts(css(`[aria-label="For the kitchen"] li`)) == ["Tavel 2020"]
  expect texts_at(tab, "/", ".offers strong") == ["Tavel 2025"]
  tab.visit("/parties")
  tab.click("Reserve wine…")
  expect tab.texts(css("option:disabled")) == ["Tavel 2020 (kept for the kitchen)"]
}

test "keeping a faded vintage from its warning saves its successor" {
  tab = open_with(cellar_with_a_faded_tavel(), "/list")
  expect tab.texts(css(".carte .name")) == ["Tavel 2020", "Tavel 2020"]
  expect texts_at(tab, "/", "aside strong") == ["34 bottles will outlast their best years."]
  tab.click("See the forecast")
  expect tab.texts(css(".fading strong")) == ["Tavel 2020", "Tavel 2025"]
  expect tab.texts(css(".fading li:has(button) strong")) == ["Tavel 2020"]
  tab.click("{keep}: Tavel 2020")
  expect tab.texts(css(".lane span")) == ["2025", "now – Nov 2027"]
  expect tab.texts(css(".advice p")) == [
    "No bottle is set to outlast its best years.",
    "Nothing needs pushing for now.",
    "There is no gap in sight.",
  ]
  expect texts_at(tab, "/list", ".carte .name") == ["Tavel 2025", "Tavel 2025"]
  expect texts_at(tab, "/", "aside, .offers .badge") == []
}

test "a double click on the warning keeps only its own vintage" {
  var cellar = cellar_with_a_faded_tavel()
  lay_down(edit cellar, 2021, (2022, 2023), 28, 18)
  tab = open_with(cellar, "/forecast")
  tab.double_click("{keep}: Tavel 2020")
  expect texts_at(tab, "/list", `[aria-label="For the kitchen"] li`) == ["Tavel 2020"]
}

test "a vintage can be kept as it is added, even before its first delivery" {
  tab = open_first_wine(cellar_of(Details { name: "Anjou" }))
  tab.click("Add a vintage")
  for (field, typed) in [
    ("Year", "2024"),
    ("Price of a bottle, in €", "20"),
    ("Ready from", "2025"),
    ("At its best through", "2029"),
    ("Bottles", "0"),
  ] {
    tab.type(field, typed)
  }

  tab.click(keep)
  tab.click("Save")
  expect tab.texts(css(".vintage .badge")) == ["Awaiting delivery"]
  choose(tab, "2024", "Take a delivery…")
  tab.click("Record")
  choose(tab, "2024", "Edit the vintage…")
  tab.click("Save")
  expect tab.texts(css(".vintage .badge")) == ["For the kitchen"]
}

test "a kept vintage's bottle can't be poured, and has no button for tasting" {
  var cellar = cellar_with_a_faded_tavel()
  service.open_bottle(
    edit cellar,
    day(each("2027-02-01", "2027-03-01")),
    cellar.wines[0].vintages[0].id,
  )
  tab = open_first_wine(cellar)
  choose(tab, "2020", keep)
  expect texts_at(tab, "/", ".open-bottles .badge") == ["For the kitchen"]
  expect tab.texts(css(".open-bottles button")) == ["Use…", "Discard the rest"]
  tab.click("Use the open Tavel 2020")
  tab.click("Record")
  expect tab.texts(css("form .alert")) == [is_kept]
}

test "a form that was open in another tab can't sell, pour or reserve what she has since kept" {
  var cellar = cellar_with_a_faded_tavel()
  _ = parties.add(edit cellar, "Wedding", today)
  tab = open_first_wine(cellar)
  other = open_tab(tab.address())
  job = each("Sell", "Pour", "Reserve")
  if job == "Reserve" {
    other.click("Parties")
    other.click("Reserve wine…")
    other.type("Wine", "Tavel 2020 (18 free)")
  } else {
    other.click(in_row("2020", job))
  }

  choose(tab, "2020", keep)
  saved = tab.stored(:unsent, "cellar")
  other.click(css("form .primary"))
  expect other.texts(css("form .alert")) == [is_kept]
  expect other.stored(:unsent, "cellar") == saved
}

test "a vintage that is given back waits only if its successor has been served" {
  tab = open_first_wine(cellar_with_a_faded_tavel())
  choose(tab, "2020", keep)
  tab.click(in_row("2020", "Cook"))
  tab.type("Milliliters", "1000")
  tab.click("Record")
  wait(24h)
  has_sold = each(false, true)
  if has_sold {
    tab.click(in_row("2025", "Sell"))
    tab.click("Record")
  }

  choose(tab, "2020", give_back)
  listed = if has_sold { "Tavel 2025" } else { "Tavel 2020" }
  expect texts_at(tab, "/list", ".carte .name") == [listed, listed]
  expect tab.texts(css(`[aria-label="Waiting its turn"] li`))
    == [if has_sold { "Tavel 2020" } else { "Tavel 2025" }]
}

test "what she cooked of a kept vintage stays out of the pace, even once it is given back" {
  tab = open_first_wine(cellar_with_a_kept_chinon(true))
  expect tab.texts(css(".pace h2")) == ["At 10 bottles a month"]
  expect tab.texts(css(".lane .dates")) == ["now – May 24"]
  choose(tab, "2018", give_back)
  expect tab.texts(css(".pace h2")) == ["At 10 bottles a month"]
}

test "so do the days on which it was kept" {
  tab = open_first_wine(cellar_with_a_kept_chinon(false))
  choose(tab, "2018", give_back)
  expect tab.texts(css(".pace h2")) == ["At 12 bottles a month"]
}
