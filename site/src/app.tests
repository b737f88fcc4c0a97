import test_tabs { open_tab }

with test_tabs

test "a wrong address leads back to the cellar" {
  tab = open_tab("/attic")
  tab.click("Back to the cellar")
  expect tab.address() == "/"
}
