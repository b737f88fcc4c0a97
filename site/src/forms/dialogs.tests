import test_tabs { css, open_tab }
import ../helpers { open_cellar, open_wine }

with test_tabs

const stale = "This has changed since the form was opened. Cancel, and open it again."

test "a party isn't settled without the wine that another tab has just reserved for it" {
  tab = open_cellar("/parties")
  office = open_tab("/parties")
  tab.click("Settle…")
  office.click("Reserve wine…")
  office.type("Wine", "Morgon 2020, Duval (2 free)")
  office.type("Bottles", "2")
  office.click("Reserve")
  tab.click("Settle")
  expect office.texts(css(".parties li div")) == ["2 × Morgon 2020", "6 × Pauillac 2010"]
  expect tab.is_visible(stale)
  tab.click("Cancel")
  tab.click("Settle…")
  tab.click("Settle")
  tab.click("Tonight")
  expect tab.texts(css(".stats dd"))[1] == "8 bottles"
}

test "editing a wine doesn't take back the price that another tab has just given it" {
  tab = open_wine("Tavel")
  office = open_tab("/forecast")
  tab.click("Edit")
  office.click("List it at €7.50 a glass")
  tab.type("Producer", "Roux")
  tab.click("Save")
  expect office.is_visible("Listed at €7.50 a glass")
}
