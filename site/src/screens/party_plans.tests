import test_tabs { BrowserTab, css, in_row }
import ../helpers { open_cellar }

with test_tabs

fn reserve(tab: BrowserTab, party: Str, wine: Str, bottles: Str) {
  tab.click(in_row(party, "Reserve wine…"))
  tab.type("Wine", wine)
  tab.type("Bottles", bottles)
  tab.click("Reserve")
}

fn reds_listed(tab: BrowserTab) -> List<Text> {
  tab.click("List")
  names = tab.texts(css("[aria-label=Rouges] .name"))
  tab.back()
  names
}

test "reserving the last bottles takes a vintage off the list, and freeing them puts it back" {
  tab = open_cellar("/parties")
  reserve(tab, "Wedding", "Morgon 2020, Duval (2 free)", "1")
  expect reds_listed(tab) == ["Morgon 2020"]
  reserve(tab, "Wedding", "Morgon 2020, Duval (1 free)", "1")
  expect tab.texts(css(".parties li div")) == ["2 × Morgon 2020", "6 × Pauillac 2010"]
  expect reds_listed(tab) == ["Morgon 2022"]
  tab.click("Free the Morgon 2020")
  expect reds_listed(tab) == ["Morgon 2020"]
  tab.click("More for Wedding")
  tab.click("Cancel the party")
  expect reds_listed(tab) == ["Morgon 2020", "Pauillac 2010"]
}

test "two parties can't be promised the same bottles" {
  tab = open_cellar("/parties")
  tab.click("Add a party")
  tab.type("Name", "Wake")
  tab.click("Save")
  expect tab.is_visible("Give the day of the party.")
  tab.type("Day", "2027-02-28")
  tab.click("Save")
  expect tab.texts(css(".parties h2")) == ["Wake", "Wedding"]
  reserve(tab, "Wedding", "Morgon 2025, Duval (24 free)", "20")
  expect tab.texts(css(".parties .warning"))
    == ["Its day has passed. Settle it to free what is left.", "It will still be too young."]
  reserve(tab, "Wake", "Morgon 2025, Duval (4 free)", "5")
  expect tab.is_visible("Parties have reserved 20, which leaves 4 free.")
}

test "settling a party sells what was drunk, and frees the rest" {
  tab = open_cellar("/parties")
  tab.click("Settle…")
  tab.type("Pauillac 2010, of 6", "7")
  tab.click("Settle")
  expect tab.is_visible("The party reserved only 6. Record any more as a sale.")
  tab.type("Pauillac 2010, of 6", "4")
  tab.click("Settle")
  expect tab.is_visible("No party is booked.")
  tab.click("Tonight")
  expect tab.texts(css(".stats dd")) == ["64 bottles", "4 bottles", "0 ml", "0 ml"]
  expect tab.texts(css(".offers small")).last() == "2 free, next from Rack"
}

test "each party has its own bottles, which are judged by its own day" {
  tab = open_cellar("/parties")
  tab.click("Add a party")
  tab.type("Name", "Jubilee")
  tab.type("Day", "2027-12-31")
  tab.click("Save")
  reserve(tab, "Wedding", "Tavel 2024 (24 free)", "3")
  reserve(tab, "Jubilee", "Tavel 2024 (21 free)", "5")
  expect tab.texts(css(".parties li div"))
    == ["3 × Tavel 2024", "6 × Pauillac 2010", "5 × Tavel 2024"]
  tab.click("More for Jubilee")
  tab.click("Edit the party…")
  tab.type("Day", "2028-01-01")
  tab.click("Save")
  expect tab.texts(css(".parties .warning")) == ["It will be past its best."]
}
