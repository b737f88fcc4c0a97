import test_tabs { BrowserTab, css, in_row, open_tab }
import ../helpers { choose, lay_down, open_wine, open_with }
import ../rules/bins
import ../rules/cellar { Cellar }
import ../rules/wine { Details }

with test_tabs

fn account(tab: BrowserTab, year: Str) -> Text {
  terms = tab.texts(css("[aria-label='{year}'] dt"))
  amounts = tab.texts(css("[aria-label='{year}'] dd"))
  List.filled_by(terms.size, i => "{terms[i]} {amounts[i]}").join("; ")
}

fn record(tab: BrowserTab, field: Str, amount: Str) {
  tab.type(field, amount)
  tab.click("Record")
}

test "a vintage's card accounts for every bottle that was received" {
  tab = open_wine("Morgon")
  choose(tab, "2022", "Take a delivery…")
  record(tab, "Bottles", "6")
  choose(tab, "2022", "Move to another bin…")
  record(tab, "Bottles", "5")
  tab.click(in_row("2022", "Sell"))
  tab.type("From bin", "Rack (13 there)")
  record(tab, "Bottles", "3")
  tab.click(in_row("2022", "Pour"))
  record(tab, "Milliliters", "500")
  tab.click(in_row("2022", "Cook"))
  record(tab, "Milliliters", "300")
  choose(tab, "2022", "Open a bottle")
  choose(tab, "2022", "Correct the count…")
  tab.type("In bin", "Rack (10 there)")
  record(tab, "Bottles really there", "9")
  expect account(tab, "2022")
    == "Sealed 9 in Rack, 2 in Fridge; Sold 3; Broken or missing 1; Opened 3; "
      + "poured 500 ml; cooked 300 ml; discarded 0 ml; left 1,450 ml; Received 18"
}

test "bottles move from the bin that she chose" {
  var cellar = Cellar("Chez Nous")
  for name in ["A", "B", "C"] { _ = bins.add(edit cellar, name, 12) }
  wine = cellar.add_wine(Details { name: "Morgon" })
  lay_down(edit cellar, 2022, (2024, 2031), 42, 8)
  service.move(edit cellar, cellar.wines[0].vintages[0].id, cellar.bins[0].id, cellar.bins[1].id, 5)
  (from, places) =
    each(("B (5 there)", "3 in A, 3 in B, 2 in C"), ("A (3 there)", "1 in A, 5 in B, 2 in C"))
  tab = open_with(cellar, "/wines/{Int(wine)}")
  choose(tab, "2022", "Move to another bin…")
  tab.type("From bin", from)
  tab.type("Into bin", "C (room for 12)")
  record(tab, "Bottles", "2")
  expect account(tab, "2022") == "Sealed {places}; Sold 0; Opened 0; Received 8"
}

test "a party's bottles can't be served, or counted away" {
  tab = open_wine("Pauillac")
  expect ["Sell", "Pour", "Cook"].all(button => tab.is_disabled(button))
  choose(tab, "2010", "Correct the count…")
  record(tab, "Bottles really there", "5")
  expect tab.is_visible("Parties have reserved 6, which leaves 0 free.")
  tab.click("Cancel")
  expect account(tab, "2010") == "Sealed 6 in Rack; reserved 6; Sold 0; Opened 0; Received 6"
}

test "two tabs can't both sell the last bottles" {
  bar = open_wine("Morgon")
  terrace = open_tab(bar.address())
  for tab in [bar, terrace] { tab.click(in_row("2020", "Sell")) }
  for tab in [bar, terrace] { record(tab, "Bottles", "2") }
  expect terrace.is_visible("There are no sealed bottles of it.")
  bar.click("Finished (1)")
  expect account(bar, "2020") == "Sealed 0; Sold 2; Opened 0; Received 2"
}

test "a double click records a sale once" {
  tab = open_wine("Morgon")
  tab.click(in_row("2022", "Sell"))
  tab.double_click("Record")
  expect account(tab, "2022") == "Sealed 11 in Rack; Sold 1; Opened 0; Received 12"
}

test "she can put a waiting vintage on the list first" {
  tab = open_wine("Morgon")
  choose(tab, "2022", "Serve this vintage first")
  expect tab.texts(css(".vintage .badge")) == ["Waiting its turn", "On the list", "Too young"]
}
