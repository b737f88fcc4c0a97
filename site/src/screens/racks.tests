import test_tabs { css }
import ../helpers { open_cellar, open_with, small_cellar }
import ../rules/service

with test_tabs

test "a rack shows its bottles and its empty places" {
  tab = open_cellar("/bins")
  expect tab.texts(css(".fill")) == ["68 of 100", "0 of 6"]
  expect tab.texts(css(".racks .title"))
    == ["Morgon 2020", "Morgon 2022", "Morgon 2025", "Tavel 2024", "Pauillac 2010"]
  expect tab.texts(css(".racks li b")) == ["2", "12", "24", "24", "6"]
  expect tab.count(css(".slots .wine-rose")) == 24 and tab.count(css(".slots i")) == 106
}

test "a bin is added, renamed and removed" {
  tab = open_cellar("/bins")
  tab.click("Add a bin")
  tab.click("Save")
  expect tab.is_visible("Give it a name.")
  tab.type("Name", "rack")
  tab.click("Save")
  expect tab.is_visible("Another bin has that name.")
  tab.type("Name", "Stairs")
  tab.click("Save")
  tab.click("Edit Stairs")
  tab.type("Name", "Landing")
  tab.click("Save")
  tab.click("Remove Fridge")
  expect tab.texts(css(".racks h2")) == ["Rack", "Landing"]
}

test "a vintage that lies in two bins is counted in each" {
  var cellar = small_cellar()
  service.move(edit cellar, cellar.wines[0].vintages[1].id, cellar.bins[0].id, cellar.bins[1].id, 5)
  tab = open_with(cellar, "/bins")
  expect tab.texts(css(".fill")) == ["63 of 100", "5 of 6"]
  expect tab.texts(css(".racks li b")) == ["2", "7", "24", "24", "6", "5"]
  expect tab.count(css("[aria-label=Fridge] .full")) == 5
}
