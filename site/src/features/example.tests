// The example in README.md, press for press.
import test_tabs { BrowserTab, css, open_blank_tab }
import ../helpers { wait_until }

with test_tabs

fn fill_in(tab: BrowserTab, opener: Str, fields: [(Str, Str)], verb: Str) {
  tab.click(opener)
  for (field, typed) in fields { tab.type(field, typed) }
  tab.click(verb)
}

test "the example goes from an empty book to the carte and a warning, on any day" {
  set_time_limit(2m)
  tab = open_blank_tab()
  wait_until(each("2027-03-01", "2027-12-31", "2028-01-01", "2028-02-29", "2040-07-14"))
  tab.visit("/")
  fill_in(tab, "Start my own book", [("Name of the bistro", "Chez Nous")], "Erase and start")
  fill_in(
    tab,
    "Add a wine",
    [("Name", "Tavel"), ("Style", "Rosé"), ("Price of a glass, in €", "7")],
    "Save",
  )
  fill_in(
    tab,
    "Add a vintage",
    [
      ("Year", "2018"),
      ("Price of a bottle, in €", "30"),
      ("Ready from", "2019"),
      ("At its best through", "2022"),
    ],
    "Save",
  )
  tab.click("Tonight")
  tab.click(css("button", text: "Bottle"))
  expect tab.texts(css("aside p")) == ["11 bottles will outlast their best years."]
  tab.click("List")
  expect tab.texts(css(".carte :is(h3, .name, .price)"))
    == ["Au verre", "Tavel 2018", "€7", "Rosés", "Tavel 2018", "€30"]
  tab.click("Forecast")
  expect tab.texts(css(".fading p"))
    == ["Its best years ended with 2022. Taste it, and think of cooking with the last 11 bottles."]
}
