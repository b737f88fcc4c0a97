// Removing a vintage or a wine, from the wine's page.
import test_tabs { BrowserTab, css, open_tab, wait }
import ../helpers { cellar_of, cellar_with_a_finished_vintage, choose, lay_down, open_first_wine }
import ../rules/cellar { Cellar }
import ../rules/fixtures { today }
import ../rules/parties
import ../rules/service
import ../rules/stock { Count }
import ../rules/wine { Details }

with test_tabs

// The 2024 is Morgon's only vintage.
fn cellar_with_a_morgon(bottles: Count) -> Cellar {
  var cellar = cellar_of(Details { name: "Morgon", glass_price: 8 })
  lay_down(edit cellar, 2024, (2025, 2030), 40, bottles)
  cellar
}

// Six bottles came in, a count found five, and a party has reserved two.
fn unserved_cellar() -> Cellar {
  var cellar = cellar_with_a_morgon(6)
  id = cellar.wines[0].vintages[0].id
  service.recount(edit cellar, today, id, cellar.bins[0].id, 5)
  parties.reserve(edit cellar, today, parties.add(edit cellar, "Wedding", today), id, 2)
  cellar
}

type Removed = vintage | wine

fn ask_to_remove(tab: BrowserTab, removed: Removed, year: Str = "2024") {
  if removed == :wine { return tab.click("Remove the wine") }
  choose(tab, year, "Remove the vintage…")
}

fn is_asking(tab: BrowserTab) -> Bool { tab.is_visible(css("dialog.confirm")) }

fn expect_refused(tab: BrowserTab, removed: Removed) {
  expect not is_asking(tab)
  expect tab.texts(css(".toast[data-kind=error]")) == [
    "This {removed.name} can't be removed, since a bottle of it has been sold, drunk at a party or opened. ×",
  ]
  expect tab.texts(css("h1")) == ["Morgon"]

  // The message goes, so that it can't pass for the next one.
  wait(10s)
}

test "a finished vintage keeps its opened bottles, and its wine keeps its pace" {
  tab = open_first_wine(cellar_with_a_finished_vintage())
  tab.click("Finished (1)")
  for removed in Removed.all {
    ask_to_remove(tab, removed, year: "2021")
    expect_refused(tab, removed)
  }

  expect tab.texts(css(".pace h2")) == ["At 12 bottles a month"]
  expect tab.texts(css(".gaps p")) == ["It runs out around Apr 30, with no vintage to follow."]
  ask_to_remove(tab, :vintage, year: "2023")
  tab.click("Remove")
  expect tab.texts(css(".vintage h2")) == ["2021"]
  tab.visit("/daybook?show=bottles")
  expect tab.texts(css(".stats dd")) == ["1,200 ml", "300 ml", "0 ml", "0 ml", "1,500 ml"]
}

test "what was only delivered, counted and reserved is removed once she says yes" {
  tab = open_first_wine(unserved_cellar())
  ask_to_remove(tab, each(Removed.vintage, Removed.wine))
  expect is_asking(tab)
  tab.click("Remove")
  tab.click("Daybook")
  expect tab.is_visible("Nothing has been recorded yet.")
}

test "a bottle that was only opened, or was drunk at a party, keeps its vintage and its wine" {
  var cellar = unserved_cellar()
  id = cellar.wines[0].vintages[0].id
  if each("opened", "drunk") == "opened" {
    service.open_bottle(edit cellar, today, id)
  } else {
    parties.settle(edit cellar, today, cellar.parties[0].id, Map.of([id], it => (it, Count(1))))
  }

  tab = open_first_wine(cellar)
  for removed in Removed.all {
    ask_to_remove(tab, removed)
    expect_refused(tab, removed)
  }

  expect tab.texts(css(".vintage h2")) == ["2024"]
}

test "a sale that was undone doesn't count, and a glass that's poured while she is asked does" {
  removed = each(Removed.vintage, Removed.wine)
  tab = open_first_wine(cellar_with_a_morgon(6))
  tab.click("Sell")
  tab.click("Record")
  ask_to_remove(tab, removed)
  expect_refused(tab, removed)
  tab.click("Undo the last change")
  ask_to_remove(tab, removed)
  expect is_asking(tab)
  open_tab("/").click("Pour a glass of Morgon 2024")
  tab.click("Remove")
  expect_refused(tab, removed)
  tab.click("Daybook")
  expect tab.texts(css("tbody td"))[..6] == ["Mar 1, 2027", "Morgon 2024", "", "Poured", "", "120"]
}

test "so does a sale that finishes the vintage while she is asked" {
  removed = each(Removed.vintage, Removed.wine)
  tab = open_first_wine(cellar_with_a_morgon(1))
  ask_to_remove(tab, removed)
  open_tab("/").click("Sell a bottle of Morgon 2024")
  tab.click("Remove")
  expect_refused(tab, removed)
  tab.click("Tonight")
  expect tab.texts(css(".stats dd"))[1] == "1 bottle"
}
