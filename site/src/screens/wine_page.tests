import test_tabs { BrowserTab, css, open_tab, wait }
import ../helpers {
  badges_of, cellar_with_a_finished_vintage, lay_down_gone, open_cellar, open_on_new_years_eve,
  open_wine, open_with, small_cellar,
}

with test_tabs

fn fill_in_vintage(tab: BrowserTab, year: Str, from: Str, through: Str, bottles: Str) {
  tab.type("Year", year)
  tab.type("Price of a bottle, in €", "36.50")
  tab.type("Ready from", from)
  tab.type("At its best through", through)
  tab.type("Bottles", bottles)
  tab.click("Save")
}

test "a new wine reaches the list once it has a vintage that's ready" {
  tab = open_cellar("/wines")
  tab.click("Add a wine")
  tab.type("Name", "Chablis")
  tab.type("Style", "White")
  tab.click("Save")
  expect tab.texts(css("h1")) == ["Chablis"]
  tab.click("Add a vintage")
  fill_in_vintage(tab, "2023", "2027", "2030", "12")
  expect tab.texts(css(".vintage p")) == ["Best from 2027 through 2030 · €36.50"]
  tab.click("List")
  expect tab.texts(css("[aria-label=Blancs] .name")) == ["Chablis 2023"]
}

test "a vintage that is refused leaves nothing behind" {
  tab = open_wine("Morgon")
  tab.click("Add a vintage")
  fill_in_vintage(tab, "2023", "2030", "2027", "12")
  expect tab.is_visible("Its best years can't end before they begin.")
  fill_in_vintage(tab, "2022", "2027", "2030", "12")
  expect tab.is_visible("This wine has that vintage already.")
  fill_in_vintage(tab, "2023", "2027", "2030", "33")
  expect tab.is_visible("That bin has room for only 32 more.")
  fill_in_vintage(tab, "2023", "2027", "2030", "32")
  expect tab.texts(css(".vintage h2")) == ["2020", "2022", "2023", "2025"]
}

test "a vintage that turns out to be too young comes off the list" {
  tab = open_wine("Morgon")
  expect tab.texts(css(".vintage .badge")) == ["On the list", "Waiting its turn", "Too young"]
  tab.click("More for 2020")
  tab.click("Edit the vintage…")
  tab.type("Ready from", "2028")
  tab.click("Save")
  expect tab.texts(css(".vintage .badge")) == ["Too young", "On the list", "Too young"]
}

test "clearing the price of a glass takes the wine out of Au verre" {
  tab = open_wine("Morgon")
  tab.click("Edit")
  tab.type("Price of a glass, in €", "")
  tab.click("Save")
  tab.click("List")
  expect tab.texts(css(".carte h3")) == ["Rosés", "Rouges"]
}

test "removing a wine asks first, and a form about it in another tab gives up" {
  tab = open_wine("Morgon")
  other = open_tab(tab.address())
  other.click("More for 2020")
  other.click("Edit the vintage…")
  tab.click("Remove the wine")
  tab.click("Cancel")
  expect tab.count(css(".vintage")) == 3
  tab.click("Remove the wine")
  tab.click("Remove")
  expect tab.texts(css("tbody strong")) == ["Pauillac", "Tavel"]
  expect other.is_visible("It was removed in another tab.")
}

test "a vintage past its best is marked, unless it is gone" {
  var cellar = small_cellar()
  cellar.wines[1].vintages[1].window.through = 2026
  tab = open_with(cellar, "/wines/{Int(cellar.wines[1].id)}")
  tab.click("Finished (1)")
  expect tab.texts(css(".vintage .badge")) == ["On the list", "Past its best", "Gone"]
}

test "a finished vintage is folded away until more of it is delivered" {
  tab = open_with(cellar_with_a_finished_vintage(), "/list")
  expect tab.texts(css("summary")) == ["Gone (1)"] and not tab.is_visible("Morgon 2021")
  tab.click("Wines")
  tab.click("Morgon")
  expect tab.texts(css(".vintage h2")) == ["2023"]
  tab.click("Finished (1)")
  expect tab.texts(css(".vintage h2")) == ["2023", "2021"]
  expect tab.texts(css("details dd"))
    == ["0", "10", "2", "1,200 ml", "300 ml", "0 ml", "0 ml", "12"]
  tab.click("More for 2021")
  tab.click("Take a delivery…")
  tab.type("Bottles", "6")
  tab.click("Record")
  expect tab.texts(css(".vintage h2")) == ["2021", "2023"] and tab.count(css("summary")) == 0
  tab.click("List")
  expect tab.count(css("summary")) == 0
}

test "a vintage that has never had a bottle is awaiting delivery, and isn't folded away" {
  tab = open_wine("Morgon")
  tab.click("Add a vintage")
  fill_in_vintage(tab, "2019", "2020", "2026", "0")
  expect tab.texts(css("[aria-label='2019'] .badge")) == ["Awaiting delivery"]
  expect tab.count(css("summary")) == 0
  tab.click("List")
  expect tab.texts(css(`[aria-label="Awaiting delivery"] li`)) == ["Morgon 2019"]
  tab.click("Gone (1)")
  expect tab.texts(css(`[aria-label="Gone"] li`)) == ["Tavel 2023"]
}

test "each wine's fold starts closed, and counts its own finished vintages" {
  var cellar = small_cellar()
  for year in [2008, 2009] { lay_down_gone(edit cellar, year, (2015, 2030), 90) }
  tab = open_with(cellar, "/wines/{Int(cellar.wines[1].id)}")
  tab.click("Finished (1)")
  tab.press("ctrl+k")
  tab.type(css("dialog input"), "pauillac")
  tab.press("enter")
  expect tab.texts(css(".vintage h2")) == ["2010"]
  tab.click("Finished (2)")
  expect tab.texts(css(".vintage h2")) == ["2010", "2008", "2009"]
  tab.click("List")
  expect tab.texts(css("summary")) == ["Gone (3)"]
}

test "a vintage is marked as ready, or as past its best, from midnight on New Year's Eve" {
  tab = open_on_new_years_eve("/wines")
  expect badges_of(tab, "Morgon") == ["Too young"]
  expect badges_of(tab, "Tavel") == ["On the list", "Gone"]
  wait(11m)
  expect badges_of(tab, "Morgon") == ["On the list"]
  expect badges_of(tab, "Tavel") == ["On the list", "Past its best", "Gone"]
}

test "a removed vintage takes its lines in the daybook with it" {
  tab = open_wine("Morgon")
  tab.click("More for 2022")
  tab.click("Remove the vintage…")
  tab.click("Remove")
  tab.click("Daybook")
  expect tab.texts(css("tbody td:nth-child(2)"))
    == ["Pauillac 2010", "Tavel 2024", "Tavel 2023", "Tavel 2023", "Morgon 2025", "Morgon 2020"]
}
