import test_tabs { css, open_tab }
import ../helpers { open_cellar, open_wine }

with test_tabs

const stale = "This has changed since the form was opened. Cancel, and open it again."

test "a party isn't settled without the wine that another tab has just reserved for it" {
  tab = open_cellar("/parties")
  office = open_tab("/parties")
  tab.click("Settle…")
  office.click("Reserve wine…")
  office.type("Wine", "Morgon 2020, Duval (2 free)")
  office.type("Bottles", "2")
  office.click("Reserve")
  tab.click("Settle")
  expect office.texts(css(".parties li div")) == ["2 × Morgon 2020", "6 × Pauillac 2010"]
  expect tab.is_visible(stale)
  tab.click("Cancel")
  tab.click("Settle…")
  tab.click("Settle")
  tab.click("Tonight")
  expect tab.texts(css(".stats dd"))[1] == "8 bottles"
}

test "editing a wine doesn't take back the price that another tab has just given it" {
  tab = open_wine("Tavel")
  office = open_tab("/forecast")
  tab.click("Edit")
  office.click("List it at €7.50 a glass")
  tab.type("Producer", "Roux")
  tab.click("Save")
  expect office.is_visible("Listed at €7.50 a glass")
}

// Each is the presses that open a form which is filled in from the book, and an edit to make in it.
const edits: List<(List<Text>, Text, Text)> = [
  (["Wines", "Morgon", "Edit"], "Producer", "Roux"),
  (["Wines", "Morgon", "More for 2020", "Edit the vintage…"], "Ready from", "2023"),
  (["Bins", "Edit Fridge"], "Bottles it can hold", "9"),
  (["Parties", "More for Wedding", "Edit the party…"], "Day", "2027-04-01"),
  (["Settings and backups", "Rename…"], "Name of the bistro", "Chez Vous"),
]

test "a form is refused if what it was filled in from has changed, and only then" {
  (presses, field, typed) = edits[each(0..edits.size)]
  tabs = [open_cellar("/"), open_tab("/")]
  for tab in tabs {
    for press in presses { tab.click(press) }
  }

  open_tab("/").click("Sell a bottle of Morgon 2020")
  tabs[0].type(field, typed)
  tabs[0].click("Save")
  expect tabs[0].count(css("form")) == 0
  saved = tabs[0].stored(:unsent, "cellar")
  tabs[1].click("Save")
  expect tabs[1].stored(:unsent, "cellar") == saved and tabs[1].is_visible(stale)
}
