import test_tabs { css, role, wait }
import ../helpers { open_cellar, open_with, small_cellar }
import ../rules/fixtures { day }
import ../rules/service

with test_tabs

test "every milliliter of an open bottle is accounted for" {
  tab = open_cellar("/")
  tab.click("Pour a glass of Morgon 2020")
  tab.click("Send Morgon 2020 to the kitchen")
  tab.click("25 cl")
  expect tab.is_visible("This comes from what is open, and leaves 380 ml.")
  tab.click("Record")
  tab.click("Use the open Morgon 2020")
  tab.type("Where it went", "Discarded")
  tab.type("Milliliters", "80")
  tab.press("enter")
  expect tab.texts(css(".open-bottles small")) == ["120 poured · 250 cooked · 80 discarded"]
  expect tab.texts(css(".open-bottles .left")) == ["300 ml left"]
  expect tab.attribute(css(".level"), "style") == "height: 40%;"
  expect tab.texts(css(".stats dd")) == ["67 bottles", "0 bottles", "120 ml", "250 ml"]
  tab.click("Discard the rest of Morgon 2020")
  expect tab.is_visible("Nothing is open. Pouring a glass opens a bottle.")
}

test "the kitchen can't take nothing, or more than there is" {
  tab = open_cellar("/")
  tab.click("Send Morgon 2020 to the kitchen")
  for typed in ["", "0", "-5", "a lot", "1501"] {
    tab.type("Milliliters", typed)
    tab.click("Record")
    expect tab.is_visible("Cook with Morgon 2020")
  }

  expect tab.texts(css("form .alert")) == ["Only 1,500 ml of it can be served."]
  tab.type("Milliliters", "1000")
  expect tab.is_visible("This opens 2 bottles, and leaves 500 ml open.")
  tab.click("Record")
  expect tab.texts(css(".open-bottles small")) == ["0 poured · 250 cooked · 0 discarded"]
}

test "a bottle is flagged once it has been open for longer than it keeps" {
  var cellar = small_cellar()
  service.draw(edit cellar, day("2027-02-25"), cellar.wines[0].vintages[0].id, :poured, 120)
  service.draw(edit cellar, day("2027-02-26"), cellar.wines[1].vintages[1].id, :poured, 120)
  tab = open_with(cellar, "/")
  expect tab.texts(css(".account:has(.warning) strong")) == ["Morgon 2020"]
}

test "Still good is for one bottle and one day, and is saved and undone like any change" {
  var cellar = small_cellar()
  for opened_on in ["2027-02-10", "2027-02-20"] {
    service.open_bottle(edit cellar, day(opened_on), cellar.wines[0].vintages[1].id)
  }

  tab = open_with(cellar, "/")
  second = css(".open-bottles li:nth-child(2) button", text: "Still good")
  tab.click(second)
  tab.click("Undo the last change")
  expect tab.count(css(".account .warning")) == 2
  tab.click(second)
  tab.reload()
  expect tab.count(css(".account .warning")) == 1 and not tab.is_visible(second)
  expect tab.texts(css(".open-bottles .left")) == ["750 ml left", "750 ml left"]
  wait(24h)
  expect tab.count(css(".account .warning")) == 2 and tab.is_visible(second)
}

test "a double click on Still good doesn't press the button that takes its place" {
  var cellar = small_cellar()
  for opened_on in ["2027-02-10", "2027-02-20"] {
    service.open_bottle(edit cellar, day(opened_on), cellar.wines[0].vintages[1].id)
  }

  tab = open_with(cellar, "/")
  tab.double_click(css(".open-bottles li:first-child button", text: "Still good"))
  expect tab.count(css(".account .warning")) == 1 and tab.count(css("form")) == 0
}

test "each button draws from its own bottle, and the rest goes down as discarded" {
  var cellar = small_cellar()
  morgon = cellar.wines[0].vintages[1].id
  service.draw(edit cellar, day("2027-02-27"), morgon, :cooked, 750)
  for opened_on in ["2027-02-28", "2027-03-01"] {
    service.open_bottle(edit cellar, day(opened_on), morgon)
  }

  tab = open_with(cellar, "/")
  tab.click(css(".open-bottles li:nth-child(2) button", text: "Use…"))
  tab.type("Milliliters", "200")
  tab.click("Record")
  expect tab.texts(css(".open-bottles .left")) == ["750 ml left", "550 ml left"]
  tab.click(css(".open-bottles li:nth-child(2) button", text: "Discard the rest"))
  expect tab.texts(css(".open-bottles .left")) == ["750 ml left"]
  tab.click("Daybook")
  tab.click("Opened bottles")
  expect tab.texts(css("tbody td")).chunks(7).map(cells => cells.join("|")) == [
    "Mar 1, 2027|Morgon 2022|200|0|550|0|750",
    "Feb 28, 2027|Morgon 2022|0|0|0|750|750",
    "Feb 27, 2027|Morgon 2022|0|750|0|0|750",
  ]
}
