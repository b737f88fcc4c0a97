// A small cellar for the page tests, whose figures can be worked out by hand. Those tests start on
// March 1, 2027.
import json
import test_tabs { BrowserTab, css, open_blank_tab, open_tab, wait }
import time { Date }
import ./rules/bins
import ./rules/cellar { Cellar, VintageDetails }
import ./rules/fixtures { day, today }
import ./rules/ids { VintageId }
import ./rules/parties
import ./rules/service
import ./rules/stock { Count }
import ./rules/wine { Details, DrinkingWindow, Price, Year }

// Adds a vintage to the newest wine, and puts its bottles in the first bin.
pub fn lay_down(
  edit cellar: Cellar,
  year: Year?,
  years: (Year, Year),
  price: Price,
  bottles: Count,
  on_day: Date = today,
) {
  window = DrinkingWindow { from: years.0, through: years.1 }
  wine = cellar.wines[cellar.wines.size - 1].id
  id = cellar.add_vintage(wine, VintageDetails { year, window, price })
  service.deliver(edit cellar, on_day, id, cellar.bins[0].id, bottles)
}

// Adds a vintage that is gone though it was never served, since its only bottle broke.
pub fn lay_down_gone(edit cellar: Cellar, year: Year, years: (Year, Year), price: Price) {
  lay_down(edit cellar, year, years, price, 1)
  service.recount(edit cellar, today, VintageId(cellar.last_id), cellar.bins[0].id, 0)
}

pub fn empty_cellar() -> Cellar {
  var cellar = Cellar("Chez Nous")
  _ = bins.add(edit cellar, "Rack", 100)
  cellar
}

pub fn cellar_of(wine: Details) -> Cellar {
  var cellar = empty_cellar()
  _ = cellar.add_wine(wine)
  cellar
}

pub fn small_cellar() -> Cellar {
  var cellar = empty_cellar()
  _ = bins.add(edit cellar, "Fridge", 6)
  _ = cellar.add_wine(Details { name: "Morgon", producer: "Duval", glass_price: 8.50, estimate: 6 })
  lay_down(edit cellar, 2020, (2022, 2029), 44, 2)
  lay_down(edit cellar, 2022, (2024, 2031), 42, 12)
  lay_down(edit cellar, 2025, (2028, 2034), 40, 24)
  _ = cellar.add_wine(Details { name: "Tavel", style: :rose, glass_size: 150, estimate: 1 })
  lay_down_gone(edit cellar, 2023, (2024, 2026), 28)
  lay_down(edit cellar, 2024, (2025, 2027), 30, 24)
  _ = cellar.add_wine(Details { name: "Pauillac", region: "Bordeaux", estimate: 1 })
  lay_down(edit cellar, 2010, (2020, 2040), 120, 6)
  party = parties.add(edit cellar, "Wedding", day("2027-03-20"))
  parties.reserve(edit cellar, today, party, cellar.wines[2].vintages[0].id, 6)
  cellar
}

// This has the Morgon 2020 in magnums too, with a larger glass.
pub fn cellar_with_magnums() -> Cellar {
  var cellar = small_cellar()
  _ = cellar.add_wine(Details { ..cellar.wines[0].details, bottle_size: 1500, glass_size: 150 })
  lay_down(edit cellar, 2020, (2022, 2029), 95, 2)
  cellar
}

// Thirty days ago, 12 bottles of Morgon 2021 and 24 of the 2023 came in. The 2021 is finished.
pub fn cellar_with_a_finished_vintage() -> Cellar {
  var cellar = cellar_of(Details { name: "Morgon", producer: "Duval", glass_price: 8.50 })
  lay_down(edit cellar, 2021, (2022, 2028), 44, 12, on_day: day("2027-01-30"))
  lay_down(edit cellar, 2023, (2024, 2029), 42, 24, on_day: day("2027-01-30"))
  (elder, rack) = (cellar.wines[0].vintages[0].id, cellar.bins[0].id)
  service.sell(edit cellar, day("2027-02-10"), elder, rack, 10)
  service.draw(edit cellar, day("2027-02-20"), elder, :poured, 1200)
  service.draw(edit cellar, day("2027-02-25"), elder, :cooked, 300)
  cellar
}

// The 2020 has faded, and at 2 bottles a month it would hold the 2025 up until that fades too.
pub fn cellar_with_a_faded_tavel() -> Cellar {
  var cellar = cellar_of(Details { name: "Tavel", style: :rose, glass_price: 7, estimate: 2 })
  lay_down(edit cellar, 2020, (2021, 2023), 28, 18)
  lay_down(edit cellar, 2025, (2026, 2027), 30, 18)
  cellar
}

// By January 29, 12 of the 30 bottles of Chinon 2018 were sold, and it was kept the next day. In
// February, 7,500 ml of it were cooked, and 8 bottles of its successor were sold.
pub fn cellar_with_a_kept_chinon(has_successor: Bool) -> Cellar {
  var cellar = cellar_of(Details { name: "Chinon", glass_price: 8 })
  lay_down(edit cellar, 2018, (2020, 2030), 40, 30, on_day: day("2026-12-31"))
  if has_successor {
    lay_down(edit cellar, 2022, (2024, 2032), 40, 36, on_day: day("2026-12-31"))
  }

  (elder, rack) = (cellar.wines[0].vintages[0].id, cellar.bins[0].id)
  service.sell(edit cellar, day("2027-01-29"), elder, rack, 12)
  service.set_kept(edit cellar, day("2027-01-30"), elder, true)
  service.draw(edit cellar, day("2027-02-01"), elder, :cooked, 7500)
  if has_successor {
    service.sell(edit cellar, day("2027-02-28"), cellar.wines[0].vintages[1].id, rack, 8)
  }

  cellar
}

// Lets whole days pass, which is quick while the tab is blank.
pub fn wait_until(later: Str) { wait(24h * time.days_between(today, day(later))) }

pub fn open_with(cellar: Cellar, address: Str) -> BrowserTab { load(open_tab(address), cellar) }

pub fn open_later(later: Str, cellar: Cellar, address: Str) -> BrowserTab {
  tab = open_blank_tab()
  wait_until(later)
  tab.visit(address)
  load(tab, cellar)
}

// Opens the small cellar at ten to midnight on December 31, 2027, in Paris or in New York, where
// UTC is already in 2028. Its Morgon has only the 2025, which is ready at midnight, and its Tavel
// 2024 is then past its best.
pub fn open_on_new_years_eve(address: Str) -> BrowserTab {
  var cellar = small_cellar()
  for _ in 0..2 { cellar.remove_vintage(cellar.wines[0].vintages[0].id) }
  (zone, hours_from_utc) = each(("Europe/Paris", 1), ("America/New_York", -5))
  tab = open_blank_tab()
  tab.set_time_zone(zone)
  wait(24h * 305 + 14h + 50m - 1h * hours_from_utc)
  tab.visit(address)
  load(tab, cellar)
}

pub fn load(tab: BrowserTab, cellar: Cellar) -> BrowserTab {
  tab.store(:unsent, "cellar", json.encode(cellar))
  tab.reload()
  tab
}

pub fn open_cellar(address: Str) -> BrowserTab { open_with(small_cellar(), address) }

pub fn open_wine(name: Str) -> BrowserTab {
  tab = open_cellar("/wines")
  tab.click(name)
  tab
}

pub fn texts_at(tab: BrowserTab, address: Str, selector: Str) -> List<Text> {
  tab.visit(address)
  tab.texts(css(selector))
}

pub fn open_first_wine(cellar: Cellar) -> BrowserTab {
  open_with(cellar, "/wines/{Int(cellar.wines[0].id)}")
}

// This goes by links, since loading an address would forget what can be undone.
pub fn go_to_wine(tab: BrowserTab, name: Str) {
  tab.click("Wines")
  tab.click(name)
}

// Returns the badges of one vintage, or of them all, including any that are folded away.
pub fn badges_of(tab: BrowserTab, name: Str, year: Str? = none) -> List<Text> {
  go_to_wine(tab, name)
  if tab.is_visible(css("summary")) { tab.click(css("summary")) }
  card = year.map(it => "[aria-label='{it}']") else ""
  tab.texts(css(".vintage{card} .badge"))
}

pub fn choose(tab: BrowserTab, year: Str, item: Str) {
  tab.click("More for {year}")
  tab.click(item)
}

pub fn choose_file(tab: BrowserTab, contents: [u8]) {
  tab.add_file("backup.json", "application/json", contents)
  tab.click("Restore…")
  tab.type(css("input[type=file]"), "backup.json")
}
