// A fading vintage that waits behind one that will keep longer, on every screen.
import test_tabs { BrowserTab, css }
import ../helpers { cellar_of, lay_down, open_later, open_with }
import ../rules/fixtures { day }
import ../rules/parties
import ../rules/service
import ../rules/wine { Details }

with test_tabs

const serve_first = "Serve this vintage first"

// This is the morning of November 1, 2027. She has sold a 2023 while a party held all of the 2019.
fn open_with_a_waiting_morgon() -> BrowserTab {
  november = day("2027-11-01")
  var cellar = cellar_of(Details { name: "Morgon", glass_price: 8 })
  lay_down(edit cellar, 2019, (2020, 2027), 40, 12, on_day: november)
  lay_down(edit cellar, 2023, (2024, 2035), 40, 60, on_day: november)
  party = parties.add(edit cellar, "Wedding", november)
  parties.reserve(edit cellar, november, party, cellar.wines[0].vintages[0].id, 12)
  service.sell(edit cellar, november, cellar.wines[0].vintages[1].id, cellar.bins[0].id, 1)
  parties.cancel(edit cellar, november, party)
  open_later("2027-11-01", cellar, "/")
}

test "she is told to serve a waiting elder first, and one press does it" {
  tab = open_with_a_waiting_morgon()
  expect tab.texts(css("aside p"))
    == ["12 bottles will outlast their best years. Serve Morgon 2019 first."]
  expect tab.texts(css(".offers strong, .offers .badge")) == ["Morgon 2023"]
  tab.click("Forecast")
  advice: List<Text> = [
    "Morgon 2019",
    "It is waiting behind the 2023, which will keep longer.",
    serve_first,
  ]
  expect tab.texts(css(".glasses li > *")) == advice
  expect tab.texts(css(".lane .year")) == ["2023", "2019"]
  tab.click("{serve_first}: Morgon 2019")
  expect tab.texts(css(".lane span"))[..2] == ["2019", "now – Dec 31"]
  expect tab.texts(css(".fading p")) == ["No bottle is set to outlast its best years."]
  tab.click("Undo the last change")
  expect tab.texts(css(".glasses li > *")) == advice
}

test "so is she of a young vintage that won't keep, and its elder gets no glass" {
  var cellar = cellar_of(Details { name: "Chinon", estimate: 2 })
  lay_down(edit cellar, 2019, (2021, 2035), 40, 48)
  service.sell(edit cellar, day("2027-03-01"), cellar.wines[0].vintages[0].id, cellar.bins[0].id, 1)
  lay_down(edit cellar, 2025, (2026, 2027), 40, 12)
  tab = open_with(cellar, "/")
  expect tab.texts(css("aside p"))
    == ["12 bottles will outlast their best years. Serve Chinon 2025 first."]
  expect tab.texts(css(".offers :is(strong, .badge, button:not(.icon))"))
    == ["Chinon 2019", "Bottle"]
  tab.click("Forecast")
  expect tab.texts(css(".glasses p")) == ["It is waiting behind the 2019, which will keep longer."]
  tab.click("{serve_first}: Chinon 2025")
  expect tab.texts(css(".lane span"))[..2] == ["2025", "now – Aug 2027"]
  expect tab.texts(css(".fading p")) == ["No bottle is set to outlast its best years."]
}

test "an elder that waits only for a last open bottle isn't called its successor" {
  var cellar = cellar_of(Details { name: "Morgon", estimate: 1 })
  lay_down(edit cellar, 2019, (2020, 2027), 40, 24)
  lay_down(edit cellar, 2023, (2024, 2035), 40, 1)
  service.draw(edit cellar, day("2027-03-01"), cellar.wines[0].vintages[1].id, :poured, 120)
  expect open_with(cellar, "/forecast").texts(css(".glasses :is(strong, p)")) == [
    "Morgon 2023",
    "It is holding up the 2019. 3 more glasses a week would save 15 bottles from fading.",
  ]
}

test "the usual advice follows the press, and another wine is pushed all along" {
  var cellar = cellar_of(Details { name: "Chinon", estimate: 1 })
  lay_down(edit cellar, 2019, (2021, 2035), 40, 24)
  service.serve_first(edit cellar, cellar.wines[0].vintages[0].id)
  lay_down(edit cellar, 2025, (2026, 2027), 40, 24)
  _ = cellar.add_wine(Details { name: "Tavel", estimate: 1 })
  lay_down(edit cellar, 2024, (2025, 2027), 30, 24)
  tab = open_with(cellar, "/")
  expect tab.texts(css("aside p")) == [
    "38 bottles will outlast their best years. Serve Chinon 2025 first. Push Tavel 2024 by the glass tonight.",
  ]
  expect tab.texts(css(".what:has(.badge) strong")) == ["Tavel 2024"]
  tab.click("Forecast")

  // The second click doesn't list it by the glass, though that button takes the first's place.
  tab.double_click("{serve_first}: Chinon 2025")
  expect tab.texts(css(".glasses li:first-child > *")) == [
    "Chinon 2025",
    "2 more glasses a week would save 14 bottles from fading.",
    "List it at €8 a glass",
  ]
}
