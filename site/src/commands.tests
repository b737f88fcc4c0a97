import test_tabs { css }
import ./helpers { open_cellar }

with test_tabs

test "the keyboard undoes a sale, and finds a wine" {
  tab = open_cellar("/")
  tab.click("Sell a bottle of Tavel 2024")
  tab.press("ctrl+z")
  expect tab.is_visible("68 bottles")
  tab.press("ctrl+k")
  tab.type(css("dialog input"), "duval")
  tab.press("enter")
  expect tab.texts(css("h1")) == ["Morgon"]
}
