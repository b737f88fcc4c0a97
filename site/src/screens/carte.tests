import test_tabs { css, open_tab, wait }
import ../helpers {
  cellar_of, cellar_with_magnums, lay_down, open_cellar, open_on_new_years_eve, open_with, texts_at,
}
import ../rules/cellar { Cellar }
import ../rules/wine { Details }

with test_tabs

test "the list has the vintage in service of each wine, and says why the rest are left off" {
  tab = open_cellar("/list")
  expect tab.texts(css("hgroup p")) == ["It writes itself from what is ready."]
  expect tab.texts(css(".carte h3")) == ["Au verre", "Rosés", "Rouges"]
  expect tab.texts(css(".carte .name")) == ["Morgon 2020", "Tavel 2024", "Morgon 2020"]
  expect tab.texts(css(".carte .measure")) == ["12 cl", "75 cl", "75 cl"]
  expect tab.texts(css(".carte .price")) == ["€8.50", "€30", "€44"]
  expect tab.texts(css(`[aria-label="Waiting its turn"] li`)) == ["Morgon 2022"]
  expect tab.texts(css(`[aria-label="Too young"] li`)) == ["Morgon 2025"]
  expect tab.texts(css(`[aria-label="All reserved"] li`)) == ["Pauillac 2010"]
  expect tab.texts(css(`[aria-label="Gone"] li`)) == []
  tab.click("Gone (1)")
  expect tab.texts(css(`[aria-label="Gone"] li`)) == ["Tavel 2023"]
}

test "each line has its own wine's measure" {
  tab = open_with(cellar_with_magnums(), "/list")
  expect tab.texts(css(`[aria-label="Au verre"] .measure`)) == ["12 cl", "15 cl"]
  expect tab.texts(css("[aria-label=Rouges] .measure")) == ["75 cl", "150 cl"]
}

test "a young vintage is printed from midnight on New Year's Eve, and no sooner" {
  tab = open_on_new_years_eve("/list")
  expect tab.texts(css(".carte footer")) == ["Prix nets, service compris · December 31, 2027"]
  expect tab.texts(css(".carte .name")) == ["Tavel 2024"]
  expect tab.texts(css(`[aria-label="Too young"] li`)) == ["Morgon 2025"]
  wait(11m)
  expect tab.texts(css(".carte footer")) == ["Prix nets, service compris · January 1, 2028"]
  expect tab.texts(css(`[aria-label="Au verre"] .name`)) == ["Morgon 2025"]
  expect tab.texts(css(".carte .name")) == ["Morgon 2025", "Tavel 2024", "Morgon 2025"]
  expect tab.count(css(`[aria-label="Too young"] li`)) == 0
}

test "a vintage leaves both parts of the list when another tab reserves the last of it" {
  tab = open_cellar("/list")
  office = open_tab("/parties")
  office.click("Reserve wine…")
  office.type("Wine", "Morgon 2020, Duval (2 free)")
  office.type("Bottles", "2")
  office.click("Reserve")
  expect tab.texts(css(".carte .name")) == ["Morgon 2022", "Tavel 2024", "Morgon 2022"]
  expect tab.texts(css(`[aria-label="All reserved"] li`)) == ["Morgon 2020", "Pauillac 2010"]
}

test "only the guests' part is printed" {
  tab = open_cellar("/list")
  expect tab.is_visible("Left off, and why") and tab.is_visible("Print")
  tab.set_printing(true)
  expect tab.is_visible("Chez Nous")
  expect not tab.is_visible("Left off, and why") and not tab.is_visible("Print")
}

test "an empty cellar has an empty list" {
  expect open_with(Cellar("Chez Nous"), "/list").is_visible("No wine is ready to serve yet.")
}

test "a last bottle with no year gives way on the carte once it's open, but not in the forecast" {
  var cellar = cellar_of(Details { name: "Champagne" })
  lay_down(edit cellar, 2018, (2022, 2028), 90, 6)
  lay_down(edit cellar, none, (2025, 2028), 70, 1)
  tab = open_with(cellar, "/list")
  expect tab.texts(css(".carte .name")) == ["Champagne NV"]
  expect tab.texts(css("aside :is(h3, li)")) == ["Waiting its turn", "Champagne 2018"]
  tab.click("Tonight")
  tab.click("Send Champagne NV to the kitchen")
  tab.click("25 cl")
  tab.click("Record")
  expect texts_at(tab, "/list", ".carte .name") == ["Champagne 2018"]
  expect tab.texts(css("aside :is(h3, li)")) == ["Last bottle open", "Champagne NV"]
  expect texts_at(tab, "/forecast", ".lane span") == ["NV", "now – Mar 5", "2018", "Mar 5 – Apr 4"]
}
