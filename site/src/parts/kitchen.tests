import test_tabs { BrowserTab, css, open_tab, wait }
import ../helpers {
  cellar_of, cellar_with_a_faded_tavel, cellar_with_a_kept_chinon, choose, lay_down, small_cellar,
  open_first_wine, open_with, texts_at,
}
import ../rules/fixtures { day, today }
import ../rules/ids { VintageId }
import ../rules/parties
import ../rules/service
import ../rules/wine { Details }

with test_tabs

fn totals(tab: BrowserTab) -> List<Text> { tab.texts(css(".supplies li")) }

fn rows(tab: BrowserTab) -> List<Text> {
  tab.texts(css(".shares strong, .shares b")).chunks(2).map(cells => cells.join(" "))
}

test "there is no section until the kitchen has wine" {
  var cellar = small_cellar()
  service.draw(edit cellar, day("2027-02-26"), cellar.wines[0].vintages[0].id, :poured, 120)
  tab = open_with(cellar, "/")
  expect not tab.is_visible("For the kitchen")
  wait(24h)
  expect tab.is_visible("For the kitchen") and rows(tab) == ["Morgon 2020 630 ml"]
  tab.click("Still good: Morgon 2020")
  expect not tab.is_visible("For the kitchen")
}

test "the form starts at the kitchen's open wine, and what she cooks counts from the next day" {
  tab = open_first_wine(cellar_with_a_faded_tavel())
  choose(tab, "2020", "Keep it for the kitchen")
  tab.click("Tonight")
  expect rows(tab) == ["Tavel 2020 13,500 ml"] and totals(tab) == ["13,500 ml of rosé"]
  tab.click("Cook Tavel 2020")
  expect tab.value("Milliliters") == "750"
  tab.type("Milliliters", "1000")
  expect tab.is_visible("This opens 2 bottles, and leaves 500 ml open.")
  tab.click("Record")
  expect totals(tab) == ["12,500 ml of rosé"]
  tab.click("Cook Tavel 2020")
  expect tab.value("Milliliters") == "500"
  tab.click("Cancel")
  wait(24h)
  expect totals(tab) == ["12,500 ml of rosé, for 350 days"]
}

test "the days are rounded down" {
  expect totals(open_with(cellar_with_a_kept_chinon(true), "/")) == ["6,000 ml of red, for 22 days"]
}

test "a party keeps its bottles, and the kitchen gets those that are freed or delivered" {
  var cellar = cellar_of(Details { name: "Morgon", glass_price: 8 })
  lay_down(edit cellar, 2021, (2022, 2030), 44, 12)
  party = parties.add(edit cellar, "Wedding", today)
  parties.reserve(edit cellar, today, party, cellar.wines[0].vintages[0].id, 5)
  office = open_first_wine(cellar)
  (tab, carte, planner) = (open_tab("/"), open_tab("/list"), open_tab("/parties"))
  choose(office, "2021", "Keep it for the kitchen")
  expect rows(tab) == ["Morgon 2021 5,250 ml"] and carte.count(css(".carte .name")) == 0
  tab.click("Cook Morgon 2021")
  tab.type("Milliliters", "5251")
  tab.click("Record")
  expect tab.texts(css("form .alert")) == ["Only 5,250 ml of it can be served."]
  tab.click("Cancel")
  planner.click("Settle…")
  planner.type("Morgon 2021, of 5", "3")
  planner.click("Settle")
  expect rows(tab) == ["Morgon 2021 6,750 ml"] and carte.count(css(".carte .name")) == 0
  choose(office, "2021", "Take a delivery…")
  office.type("Bottles", "6")
  office.click("Record")
  expect rows(tab) == ["Morgon 2021 11,250 ml"] and carte.count(css(".carte .name")) == 0
}

test "open wine comes first, from the oldest, and then what fades soonest" {
  var cellar = cellar_of(Details { name: "Fleurie", glass_price: 8 })
  lay_down(edit cellar, 2022, (2023, 2030), 40, 8, on_day: day("2027-02-01"))
  fleurie = cellar.wines[0].vintages[0].id
  service.draw(edit cellar, day("2027-02-20"), fleurie, :poured, 450)
  service.draw(edit cellar, today, fleurie, :poured, 120)
  for (name, through, bottles) in [("Anjou", 2029, 2), ("Brouilly", 2025, 1), ("Cahors", 2030, 2)] {
    _ = cellar.add_wine(Details { name, glass_price: 8 })
    lay_down(edit cellar, 2022, (2023, through), 40, bottles, on_day: day("2027-02-01"))
    id = VintageId(cellar.last_id)
    if name == "Cahors" {
      service.draw(edit cellar, day("2027-02-27"), id, :poured, 120)
    }

    service.set_kept(edit cellar, today, id, true)
  }

  tab = open_with(cellar, "/")
  expect rows(tab) == [
    "Fleurie 2022 300 ml",
    "Cahors 2022 1,380 ml",
    "Brouilly 2022 750 ml",
    "Anjou 2022 1,500 ml",
  ]
  expect tab.texts(css(".shares small"))
    == ["Opened 1 week ago", "Opened 2 days ago", "Best through 2025", "Best through 2029"]
  expect totals(tab) == ["3,930 ml of red"]
  for (name, starting) in [("Fleurie", "300"), ("Cahors", "630"), ("Anjou", "750")] {
    tab.click("Cook {name} 2022")
    expect tab.value("Milliliters") == starting
    tab.click("Cancel")
  }

  expect tab.texts(css(".offers small")) == ["6 free, next from Rack · 630 ml open"]
  expect texts_at(tab, "/list", ".carte .name") == ["Fleurie 2022", "Fleurie 2022"]
}
