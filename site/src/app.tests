import test_tabs { css, open_blank_tab, open_tab, wait }
import ./helpers { cellar_with_magnums, open_on_new_years_eve, open_with }
import ./rules/fixtures { today }
import ./rules/parties
import ./rules/service

with test_tabs

test "a wrong address leads back to the cellar" {
  tab = open_tab("/attic")
  tab.click("Back to the cellar")
  expect tab.address() == "/"
}

const addresses = [
  "/", "/list", "/forecast", "/wines", "/wines/15", "/bins", "/parties", "/daybook", "/settings",
]

test "every screen fits a small phone" {
  set_time_limit(2m)
  tab = open_tab("/")
  tab.resize(360, 740)
  for address in addresses {
    tab.visit(address)
    expect not tab.title().starts_with("Not found") and not tab.overflows_horizontally(css("html"))
  }
}

test "the day's figures start again at midnight in Paris" {
  set_time_limit(2m)
  tab = open_blank_tab()
  tab.set_time_zone("Europe/Paris")
  tab.visit("/")
  tab.click("Sell a bottle of Meursault 2019")
  wait(13h + 50m)
  expect tab.texts(css(".stats dd"))[..2] == ["448 bottles", "1 bottle"]
  wait(20m)
  expect tab.is_visible("Tuesday, March 2, 2027")
  expect tab.texts(css(".stats dd"))[..2] == ["448 bottles", "0 bottles"]
}

test "a sale just after midnight goes on the new day, though the page still shows the old one" {
  tab = open_on_new_years_eve("/")

  // The page looks at the calendar every 20 seconds from when it's loaded.
  wait(9m + 55s)
  tab.reload()
  wait(10s)
  expect tab.is_visible("Friday, December 31, 2027")
  tab.click("Sell a bottle of Tavel 2024")
  tab.click("Daybook")
  expect tab.texts(css("tbody td"))[..4] == ["Jan 1, 2028", "Tavel 2024", "", "Sold"]
}

// Each is an address, and where it names a wine or a vintage.
const names: List<(Text, Text)> = [
  ("/", ".offers strong"),
  ("/", ".open-bottles strong"),
  ("/forecast", ".timeline .name"),
  ("/forecast", ".gaps strong"),
  ("/wines", "tbody strong"),
  ("/bins", ".racks .title"),
  ("/parties", ".parties a"),
  ("/daybook", "tbody td:nth-child(2)"),
  ("/daybook?show=bottles", "tbody td:nth-child(2)"),
]

test "wherever a wine is named, its magnum has another name" {
  var cellar = cellar_with_magnums()
  for id in [cellar.wines[0].vintages[0].id, cellar.wines[3].vintages[0].id] {
    service.draw(edit cellar, today, id, :poured, 120)
    parties.reserve(edit cellar, today, cellar.parties[0].id, id, 1)
  }

  tab = open_with(cellar, "/")
  tab.press("ctrl+k")
  expect tab.texts(css("dialog [role=option]")).count(name => name.contains("1500 ml")) == 1
  for (address, selector) in names {
    tab.visit(address)
    morgons = tab.texts(css(selector)).filter(name => name.starts_with("Morgon"))
    expect 0 < morgons.count(name => name.contains("1500 ml")) < morgons.size
  }
}

test "random use breaks nothing" {
  set_time_limit(5m)
  open_tab(addresses[each(0..addresses.size)]).run_random_steps(40)
}
