import test_tabs { BrowserTab, css, open_tab, wait }
import ../helpers {
  cellar_of, choose, lay_down, open_cellar, open_later, open_on_new_years_eve, open_with,
  small_cellar, texts_at,
}
import ../rules/fixtures { day, today }
import ../rules/parties
import ../rules/service
import ../rules/stock { Count }
import ../rules/wine { Details, DrinkingWindow }

with test_tabs

// Measures a wine's bars on the screen, in days from today, on a timeline of one year.
fn days_drawn(tab: BrowserTab, wine: Str, bar: Str) -> List<(F64, F64)> {
  track = tab.bounding_boxes(css(".track"))[0]
  day_width = track.width / 365.0
  tab.bounding_boxes(css("[aria-label={wine}] .{bar}")).map(box => {
    (((box.x - track.x) / day_width).round(), ((box.x + box.width - track.x) / day_width).round())
  })
}

test "each vintage follows the last" {
  tab = open_cellar("/forecast")
  expect tab.texts(css(".timeline .name")) == ["Tavel", "Morgon"]
  expect tab.texts(css(".lane .year")) == ["2024", "2020", "2022", "2025"]
  expect tab.texts(css(".lane .dates"))
    == ["now – Feb 2029", "now – Mar 11", "Mar 11 – May 10", "Jan 2028 – Apr 2028"]
}

test "a young vintage's lane comes after a ready one's, though it fades first" {
  var cellar = small_cellar()
  cellar.wines[0].vintages[2].window.through = 2028
  tab = open_with(cellar, "/forecast")
  expect tab.texts(css("[aria-label=Morgon] .year")) == ["2020", "2022", "2025"]
}

test "wine that is open stays in the forecast, down to the last bottle" {
  tab = open_cellar("/")
  tab.click("Pour a glass of Morgon 2020")
  tab.click("Forecast")

  // At 150 ml a day, 1,380 ml last into a tenth day, and 630 ml into a fifth.
  expect tab.texts(css("[aria-label=Morgon] .dates"))[..2] == ["now – Mar 11", "Mar 11 – May 10"]
  tab.click("Tonight")
  tab.click("Sell a bottle of Morgon 2020")
  tab.click("Forecast")
  expect tab.texts(css("[aria-label=Morgon] .dates"))[..2] == ["now – Mar 6", "Mar 6 – May 5"]
}

test "the forecast waits for a young vintage until midnight on New Year's Eve" {
  tab = open_on_new_years_eve("/forecast")
  expect tab.texts(css("[aria-label=Morgon] .dates")) == ["Jan 1 – Apr 2028"]
  expect tab.texts(css(".gaps p")) == ["There is nothing to serve until the 2025 is ready in 2028."]
  wait(11m)
  expect tab.texts(css("[aria-label=Morgon] .dates")) == ["now – Apr 2028"]
  expect tab.texts(css(".gaps p")) == ["There is no gap in sight."]
}

test "the bars are drawn on the days that they stand for" {
  tab = open_cellar("/forecast")
  expect tab.texts(css(".marks span")) == ["2028", "2029", "2030"]
  tab.click("1 yr")
  expect tab.texts(css(".marks span")) == ["Apr", "Jul", "Oct", "2028"]
  expect days_drawn(tab, "Morgon", "in-time") == [(0.0, 10.0), (10.0, 70.0), (306.0, 365.0)]
  expect days_drawn(tab, "Morgon", "gap") == [(70.0, 306.0)]
  expect days_drawn(tab, "Morgon", "window") == [(0.0, 365.0), (0.0, 365.0), (306.0, 365.0)]
  expect days_drawn(tab, "Tavel", "window") == [(0.0, 306.0)]
  expect days_drawn(tab, "Tavel", "in-time") == [(0.0, 306.0)]
  expect days_drawn(tab, "Tavel", "too-late") == [(306.0, 365.0)]
}

test "it warns of fading bottles and gaps" {
  tab = open_cellar("/")
  expect tab.texts(css("aside p"))
    == ["14 bottles will outlast their best years. Push Tavel 2024 by the glass tonight."]
  tab.click("See the forecast")
  expect tab.texts(css(".advice strong")) == ["Tavel 2024", "Tavel 2024", "Morgon"]
  expect tab.texts(css(".advice p")) == [
    "14 bottles will be left at the end of 2027.",
    "2 more glasses a week would save 14 bottles from fading.",
    "It runs out around May 10, 8 months before the 2025 is ready. 48 bottles would bridge the gap.",
  ]
}

test "a suggested wine goes on the list by the glass with one press" {
  tab = open_cellar("/forecast")

  // A fifth of a €30 bottle, and a fifth more, is €7.20.
  tab.click("List it at €7.50 a glass")
  expect tab.is_visible("Listed at €7.50 a glass")
  tab.click("List")
  expect tab.texts(css(`[aria-label="Au verre"] .name`)) == ["Tavel 2024", "Morgon 2020"]
}

test "it tells of a wine that has faded, one that isn't ready, and one with no successor" {
  var cellar = small_cellar()
  cellar.remove_vintage(cellar.wines[0].vintages[2].id)
  cellar.wines[1].vintages[1].window.through = 2026
  cellar.wines[2].vintages[0].window.from = 2030
  parties.cancel(edit cellar, today, cellar.parties[0].id)
  expect open_with(cellar, "/forecast").texts(css(".advice p")) == [
    "Its best years ended with 2026. Taste it, and think of cooking with the last 24 bottles.",
    "Nothing needs pushing for now.",
    "There is nothing to serve until the 2010 is ready in 2030.",
    "It runs out around May 10, with no vintage to follow.",
  ]
}

test "it tells of a wine that has sold out, and one that doesn't sell" {
  var cellar = small_cellar()
  rack = cellar.bins[0].id
  (tavel, pauillac) = (cellar.wines[1].vintages[1].id, cellar.wines[2].vintages[0].id)
  service.sell(edit cellar, day("2027-02-20"), tavel, rack, 24)
  service.deliver(edit cellar, day("2027-01-01"), pauillac, rack, 3)
  tab = open_with(cellar, "/forecast")
  expect tab.texts(css(".gaps strong")) == ["Tavel", "Morgon"]
  expect tab.texts(css(".gaps p"))[0] == "There is none left to serve."
  expect tab.texts(css(".fading p"))
    == ["It isn't selling, so 3 bottles will be left at the end of 2040."]
  expect tab.texts(css("[aria-label=Pauillac] .dates")) == ["not selling"]
}

test "the wait for a young vintage is a gap, even if the wine wasn't selling" {
  var cellar = small_cellar()
  (rack, tavel) = (cellar.bins[0].id, cellar.wines[1].vintages[0].id)
  cellar.wines[1].vintages[1].window = DrinkingWindow { from: 2028, through: 2030 }
  service.deliver(edit cellar, day("2027-01-01"), tavel, rack, 2)
  service.recount(edit cellar, day("2027-02-20"), tavel, rack, 0)
  tab = open_with(cellar, "/forecast")
  expect tab.texts(css("[aria-label=Tavel] .dates")) == ["not selling"]
  expect tab.texts(css(".gaps strong")) == ["Tavel", "Morgon"]
  expect tab.texts(css(".gaps p"))[0]
    == "There is nothing to serve until the 2024 is ready in 2028."
  tab.click("1 yr")
  expect days_drawn(tab, "Tavel", "gap") == [(0.0, 306.0)]
}

test "a wine is flagged from the moment that it runs out, and for 90 days, even if it's her only one" {
  var cellar = cellar_of(Details { name: "Chinon" })
  lay_down(edit cellar, 2022, (2023, 2030), 36, 6)
  (wine, id) = (cellar.wines[0].id, cellar.wines[0].vintages[0].id)
  if each(false, true) {
    _ = cellar.add_wine(Details { name: "Morgon", estimate: 1 })
    lay_down(edit cellar, 2023, (2024, 2035), 40, 24)
  }

  before = open_with(cellar, "/forecast")
  expect before.texts(css(".gaps p")) == ["It runs out around Mar 31, with no vintage to follow."]
  before.close()
  if each("sold", "drunk at a party") == "sold" {
    service.sell(edit cellar, today, id, cellar.bins[0].id, 6)
  } else {
    party = parties.add(edit cellar, "Wedding", today)
    parties.reserve(edit cellar, today, party, id, 6)
    parties.settle(edit cellar, today, party, Map.of([id], it => (it, Count(6))))
  }

  open_with(cellar, "/").close()

  // These are March 1, May 30 and May 31.
  for (days_later, is_flagged) in [(0, true), (90, true), (1, false)] {
    wait(24h * days_later)
    tab = open_tab("/")
    for address in ["/forecast", "/wines/{Int(wine)}"] {
      expect texts_at(tab, address, ".gaps li")
        == if is_flagged { ["Chinon There is none left to serve."] } else { [] }
    }

    tab.close()
  }
}

test "up to 35 more glasses a week are suggested, and beyond that, cooking too" {
  (bottles, advice) = each(
    (25, "35 more glasses a week would save 24 bottles from fading."),
    (26, "Even 35 more glasses a week won't finish it in time. Cook with it too."),
  )

  var cellar = cellar_of(Details { name: "Tavel", estimate: 1 })
  lay_down(edit cellar, 2024, (2025, 2027), 30, bottles, on_day: day("2027-12-02"))
  expect open_later("2027-12-02", cellar, "/forecast").texts(css(".glasses p")) == [advice]
}

test "a faded vintage is pushed to save the successor that it holds up" {
  var cellar = cellar_of(Details { name: "Tavel", estimate: 1 })
  lay_down(edit cellar, 2020, (2021, 2025), 28, 12)
  lay_down(edit cellar, 2024, (2025, 2027), 30, 3)
  tab = open_with(cellar, "/")
  expect tab.texts(css("aside p"))
    == ["15 bottles will outlast their best years. Push Tavel 2020 by the glass tonight."]
  expect texts_at(tab, "/forecast", ".glasses :is(strong, p)") == [
    "Tavel 2020",
    "It is holding up its successor. 1 more glass a week would save 3 bottles from fading.",
  ]
}

test "a gap is given in days until it's two months long" {
  (bottles, warning) = each(
    (50, "56 days before the 2026 is ready. 12 bottles would bridge the gap."),
    (49, "2 months before the 2026 is ready. 13 bottles would bridge the gap."),
  )

  var cellar = cellar_of(Details { name: "Chinon" })
  lay_down(edit cellar, 2022, (2023, 2030), 36, bottles)
  lay_down(edit cellar, 2026, (2028, 2034), 36, 24)
  expect open_with(cellar, "/forecast").texts(css(".gaps p"))
    == ["It runs out around Nov 2027, {warning}"]
}

test "a wine that was only counted away isn't flagged, until some of it is found" {
  var cellar = cellar_of(Details { name: "Chinon" })
  lay_down(edit cellar, 2022, (2023, 2030), 36, 6)
  _ = cellar.add_wine(Details { name: "Morgon" })
  lay_down(edit cellar, 2021, (2022, 2029), 40, 36)
  tab = open_with(cellar, "/")
  for (counted, line, gaps) in [
    ("0", "Broken or missing|6", "There is no gap in sight."),
    ("2", "Found|2", "Chinon|It runs out around Mar 11, with no vintage to follow."),
  ] {
    tab.visit("/wines/{Int(cellar.wines[0].id)}")
    if counted == "2" { tab.click("Finished (1)") }
    choose(tab, "2022", "Correct the count…")
    tab.type("Bottles really there", counted)
    tab.click("Record")
    expect texts_at(tab, "/daybook", "tbody td")[3..5].join("|") == line
    expect texts_at(tab, "/forecast", ".gaps :is(strong, p)").join("|") == gaps
  }
}
