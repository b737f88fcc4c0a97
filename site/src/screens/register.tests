import test_tabs { css, wait }
import ../helpers { open_cellar, open_on_new_years_eve }

with test_tabs

test "each wine has its vintages and its totals" {
  tab = open_cellar("/wines")
  expect tab.texts(css("tbody strong")) == ["Morgon", "Pauillac", "Tavel"]
  expect tab.texts(css("tbody td:nth-child(4)")) == ["2020, 2022, 2025", "2010", "2024"]
  expect tab.texts(css("tbody td:nth-child(5)")) == ["2020", "", "2024"]
  expect tab.texts(css("tbody td:nth-child(6)")) == ["38", "6", "24"]
  expect tab.texts(css("tbody td:nth-child(7)")) == ["0", "0", "14"]
}

test "a young vintage counts as listed from midnight on New Year's Eve" {
  tab = open_on_new_years_eve("/wines")
  expect tab.texts(css("tbody td:nth-child(5)")) == ["", "", "2024"]
  wait(11m)
  expect tab.texts(css("tbody td:nth-child(5)")) == ["2025", "", "2024"]
}

test "a new wine needs a name of its own, and its numbers" {
  tab = open_cellar("/wines")
  tab.click("Add a wine")
  tab.type("Name", "pauillac")
  tab.click("Save")
  expect tab.is_visible("That wine is in the book already. Add a vintage to it instead.")
  tab.type("Name", "Margaux")
  tab.type("Glass, in ml", "")
  tab.click("Save")
  expect tab.is_visible("Fill in each number, apart from the price of a glass.")
  tab.type("Glass, in ml", "125")
  tab.click("Save")
  tab.visit("/wines")
  expect tab.texts(css("tbody strong")) == ["Margaux", "Morgon", "Pauillac", "Tavel"]
}

test "a form that was abandoned starts afresh" {
  tab = open_cellar("/wines")
  tab.click("Add a wine")
  tab.type("Name", "Half a na")
  tab.press("escape")
  tab.click("Add a wine")
  expect tab.value("Name") == ""
}
