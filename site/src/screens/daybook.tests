import test_tabs { BrowserTab, css, wait }
import ../helpers { open_with, small_cellar }
import ../rules/fixtures { day }
import ../rules/service

with test_tabs

fn open_after_service() -> BrowserTab {
  var cellar = small_cellar()
  (morgon, tavel) = (cellar.wines[0].vintages[1].id, cellar.wines[1].vintages[1].id)
  service.draw(edit cellar, day("2027-03-02"), morgon, :poured, 120)
  service.draw(edit cellar, day("2027-03-02"), morgon, :discarded, 30)
  service.draw(edit cellar, day("2027-03-02"), morgon, :poured, 240)
  service.draw(edit cellar, day("2027-03-03"), morgon, :cooked, 500)
  service.draw(edit cellar, day("2027-03-04"), tavel, :poured, 150)
  service.sell(edit cellar, day("2027-03-04"), tavel, cellar.bins[0].id, 2)
  open_with(cellar, "/daybook")
}

fn rows(tab: BrowserTab, columns: Int) -> List<Text> {
  tab.texts(css("tbody td")).chunks(columns).map(cells => cells.join("|"))
}

test "the newest lines come first, and a day's glasses share a line" {
  expect rows(open_after_service(), 6)[..6] == [
    "Mar 4, 2027|Tavel 2024||Sold|2|1,500",
    "Mar 4, 2027|Tavel 2024||Poured||150",
    "Mar 3, 2027|Morgon 2022|Duval|Cooked||500",
    "Mar 2, 2027|Morgon 2022|Duval|Discarded||30",
    "Mar 2, 2027|Morgon 2022|Duval|Poured||360",
    "Mar 1, 2027|Pauillac 2010||Delivered|6|4,500",
  ]
}

test "the download has the lines that were searched for" {
  tab = open_after_service()
  tab.type(css("[type=search]"), "sold")
  wait(1s)
  tab.click("Download CSV")
  expect tab.downloads()[0].text().lines()[1..] == ["2027-03-04,Tavel 2024,,Sold,2,1500"]
}

test "each opened bottle adds up, and so do the totals" {
  tab = open_after_service()
  tab.click("Opened bottles")
  expect rows(tab, 7) == [
    "Mar 4, 2027|Tavel 2024|150|0|0|600|750",
    "Mar 3, 2027|Morgon 2022|0|140|0|610|750",
    "Mar 2, 2027|Morgon 2022|360|360|30|0|750",
  ]
  expect tab.texts(css(".stats dd")) == ["510 ml", "500 ml", "30 ml", "1,210 ml", "2,250 ml"]
}
