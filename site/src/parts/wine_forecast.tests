import test_tabs { css, open_tab, wait }
import ../helpers {
  cellar_of, lay_down, open_cellar, open_first_wine, open_wine, open_with, small_cellar, texts_at,
}
import ../rules/fixtures { day, today }
import ../rules/service
import ../rules/wine { Details }

with test_tabs

test "a trial pace moves the forecast, and is forgotten unless it's kept" {
  tab = open_wine("Tavel")
  expect tab.is_visible("That is your guess, until the daybook has 28 days to go by.")
  tab.type("Try another pace", "2")
  expect tab.texts(css(".dates")) == ["now – Feb 2028"]
  expect tab.texts(css(".fading p")) == ["4 bottles will be left at the end of 2027."]
  tab.reload()
  expect tab.texts(css(".pace h2")) == ["At 1 bottle a month"]
  tab.type("Try another pace", "3")
  tab.click("Keep this pace")
  tab.click("Forecast")
  expect tab.texts(css(".fading p")) == ["No bottle is set to outlast its best years."]
}

test "the pace comes from the daybook, unless she overrules it" {
  var cellar = small_cellar()
  (tavel, rack) = (cellar.wines[1].vintages[1].id, cellar.bins[0].id)
  service.deliver(edit cellar, day("2026-12-31"), tavel, rack, 6)
  service.sell(edit cellar, day("2027-02-01"), tavel, rack, 5)
  tab = open_with(cellar, "/wines")
  tab.click("Tavel")
  expect tab.texts(css(".pace h2")) == ["At 2.5 bottles a month"]
  expect tab.is_visible("That is what went in the last 60 days that it was there to serve.")
  tab.type("Try another pace", "10")
  tab.click("Keep this pace")
  expect tab.texts(css(".pace h2")) == ["At 10 bottles a month"]
  expect tab.is_visible("That is your own figure. The daybook says 2.5 bottles a month.")
  tab.click("Go by the daybook")
  expect tab.texts(css(".pace h2")) == ["At 2.5 bottles a month"]
}

test "a wine doesn't seem slow for having been wholly reserved" {
  open_cellar("/").close()
  wait(24h * 60)
  tab = open_tab("/parties")
  tab.click("Settle…")
  tab.type("Pauillac 2010, of 6", "4")
  tab.click("Settle")
  tab.click("Wines")
  tab.click("Pauillac")
  expect tab.texts(css(".fading p")) == ["No bottle is set to outlast its best years."]
  expect tab.is_visible("That is your guess, until the daybook has 28 days to go by.")
}

test "days on which she was pouring from her last bottle count, for as long as it keeps" {
  (keeps_days, glasses, days, left) = each((120, 5, 90, 4), (30, 2, 31, 3))
  var cellar = cellar_of(Details { name: "Banyuls", glass_price: 9, keeps_days, estimate: 1 })
  lay_down(edit cellar, 2015, (2018, 2027), 50, 1, on_day: day("2026-12-01"))
  id = cellar.wines[0].vintages[0].id
  for on_day in ["2026-12-01", "2026-12-20", "2027-01-10", "2027-01-30", "2027-02-20"][..glasses] {
    service.draw(edit cellar, day(on_day), id, :poured, 120)
  }

  service.deliver(edit cellar, today, id, cellar.bins[0].id, 6)
  tab = open_first_wine(cellar)
  expect tab.texts(css(".pace :is(h2, p)")) == [
    "At 0.3 bottles a month",
    "That is what went in the last {days} days that it was there to serve.",
  ]
  expect tab.texts(css(".fading p")) == ["{left} bottles will be left at the end of 2027."]
  expect texts_at(tab, "/", "aside strong") == ["{left} bottles will outlast their best years."]
}
