import test_tabs { css }
import ../helpers { cellar_with_magnums, open_with }

with test_tabs

test "the forms for pouring and cooking offer the wine's own glass and bottle" {
  tab = open_with(cellar_with_magnums(), "/wines")
  tab.click("Morgon (1500 ml)")
  for (form, starting) in [("Pour", "150"), ("Cook", "1500")] {
    tab.click(form)
    expect tab.value("Milliliters") == starting
    for (button, amount) in [
      ("25 cl", "250"), ("A glass", "150"), ("50 cl", "500"), ("A bottle", "1500"),
    ] {
      tab.click(button)
      expect tab.value("Milliliters") == amount
    }

    tab.click("Cancel")
  }
}

test "the form for an open bottle starts at a glass, and can take all that is left" {
  tab = open_with(cellar_with_magnums(), "/")
  tab.click("Pour a glass of Morgon 2020 (1500 ml)")
  tab.click("Use the open Morgon 2020 (1500 ml)")
  expect tab.value("Milliliters") == "150"
  tab.click("All 1,350 ml")
  tab.type("Where it went", "Cooked")
  tab.click("Record")
  tab.visit("/daybook?show=bottles")
  expect tab.texts(css("tbody td"))[1..]
    == ["Morgon 2020 (1500 ml)", "150", "1350", "0", "0", "1500"]
}
