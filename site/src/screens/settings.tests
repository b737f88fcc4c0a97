import test_tabs { css, open_tab }
import ../helpers {
  cellar_of, choose, choose_file, lay_down, open_cellar, open_first_wine, texts_at,
}
import ../rules/cellar { Cellar }
import ../rules/wine { Details }

with test_tabs

test "the sample gives way to an empty book, in which every screen says what it lacks" {
  tab = open_tab("/")
  tab.click("Start my own book")
  tab.click("Erase and start")
  expect tab.is_visible("Give it a name.") and tab.is_visible("Tonight at Le Petit Zinc")
  tab.type("Name of the bistro", "Chez Odile")
  tab.click("Erase and start")
  expect tab.is_visible("There are no wines yet. Add the first.")
  expect not tab.is_visible("Start my own book")
  for (link, sentence) in [
    ("Tonight", "No wine is ready to serve yet."),
    ("Forecast", "There is nothing to forecast until the cellar has bottles to serve."),
    ("Bins", "0 of 240"),
    ("Parties", "No party is booked."),
    ("Daybook", "Nothing has been recorded yet."),
  ] {
    tab.click(link)
    expect tab.is_visible(sentence)
  }
}

test "a backup carries the book to another device" {
  tab = open_cellar("/settings")
  tab.click("Rename…")
  tab.type("Name of the bistro", "Chez Vous")
  tab.click("Save")
  tab.click("Download")
  phone = open_tab("/settings", browser: "phone")
  choose_file(phone, "[1, 2]")
  expect phone.is_visible("That file isn't a sound backup, so nothing was changed.")
  choose_file(phone, tab.downloads()[0].body)
  phone.click("Restore")
  phone.click("Tonight")
  expect phone.is_visible("Tonight at Chez Vous") and phone.is_visible("68 bottles")
}

// This is as the page saved it in January 2027, so don't write it afresh.
const earlier_book: [u8] = embed "earlier_book.json"

test "a book or a backup that an earlier page saved has the same figures" {
  tab = open_tab("/settings")
  if each("book", "backup") == "book" {
    tab.store(:unsent, "cellar", earlier_book.utf8_lossy())
  } else {
    choose_file(tab, earlier_book)
    tab.click("Restore")
  }

  tab.visit("/wines")
  expect tab.texts(css("tbody td:nth-child(6)")).sorted() == ["24", "3", "6"]
  tab.click("Morgon")
  expect tab.texts(css(".pace h2")) == ["At 12 bottles a month"]
  tab.click("Parties")
  expect tab.texts(css(".parties li b")) == ["2 ×"]
  tab.visit("/daybook?show=bottles")
  expect tab.texts(css(".stats dd")) == ["1,200 ml", "300 ml", "0 ml", "0 ml", "1,500 ml"]
  expect texts_at(tab, "/list", "aside h3") == []
  expect not tab.is_visible("Coup de cœur")
}

test "a kept vintage is undone, saved and backed up like any change" {
  var cellar = cellar_of(Details { name: "Morgon" })
  lay_down(edit cellar, 2024, (2025, 2030), 40, 0)
  tab = open_first_wine(cellar)
  choose(tab, "2024", "Take a delivery…")
  tab.type("Bottles", "6")
  tab.click("Record")
  choose(tab, "2024", "Keep it for the kitchen")
  tab.click("Undo the last change")
  expect tab.texts(css(".vintage .badge")) == ["On the list"]
  choose(tab, "2024", "Keep it for the kitchen")
  tab.reload()
  expect tab.texts(css(".vintage .badge")) == ["For the kitchen"]
  tab.click("Settings and backups")
  tab.click("Download")
  phone = open_tab("/settings", browser: "phone")
  choose_file(phone, tab.downloads()[0].body)
  phone.click("Restore")
  expect texts_at(phone, "/list", `[aria-label="For the kitchen"] li`) == ["Morgon 2024"]
}

test "a backup that she declines changes nothing, and one that she restores can be undone" {
  tab = open_cellar("/settings")
  backup = json.encode(Cellar("Chez Vous"))
  choose_file(tab, backup)
  tab.click("Cancel")
  expect tab.texts(css(".card h2"))[0] == "Chez Nous"
  choose_file(tab, backup)
  tab.click("Restore")
  expect tab.texts(css(".card h2"))[0] == "Chez Vous"
  tab.click("Undo the last change")
  tab.click("Tonight")
  expect tab.is_visible("Tonight at Chez Nous") and tab.is_visible("68 bottles")
}

test "she is told if the book can't be read, or can't be saved" {
  tab = open_cellar("/")
  tab.store(:unsent, "cellar", "torn page")
  tab.reload()
  expect tab.has_text(css("main > .alert.danger"), "couldn't be read")
  full = open_tab("/", browser: "full")
  full.set_storage_full(true)
  full.click("Sell a bottle of Meursault 2019")
  expect full.has_text(css("main > .alert.danger"), "couldn't save")
  full.click("Sell a bottle of Meursault 2019")
  expect full.texts(css(".stats dd"))[1] == "2 bottles"
  full.click("Undo the last change")
  expect full.texts(css(".stats dd"))[1] == "1 bottle"
}

test "the browser asks before unsaved sales are lost, and not on the way to a backup" {
  tab = open_cellar("/")
  tab.click("Sell a bottle of Tavel 2024")
  tab.reload()
  tab.set_storage_full(true)
  tab.click("Sell a bottle of Tavel 2024")
  tab.click("Settings and backups")
  tab.click("Download")
  expect read_backup(tab.downloads()[0].text())?.wines[1].vintages[1].stock.sold == 2
  tab.back()
  expect tab.address() == "/" and tab.browser_messages() == []
  tab.reload()
  expect tab.browser_messages() == ["Leave site?"]
}

test "a book that can't be read can still be downloaded, whatever has taken its place" {
  tab = open_cellar("/settings")
  expect not tab.is_visible("Download the unreadable book")
  tab.store(:unsent, "cellar", "torn page")
  tab.reload()
  match each("nothing", "the sample", "an empty book", "a backup") {
    "nothing" => {}
    "the sample" => {
      tab.click("Tonight")
      for _ in 0..2 { tab.click("Sell a bottle of Meursault 2019") }
    }
    "an empty book" => {
      tab.click("Start an empty book…")
      tab.type("Name of the bistro", "Chez Odile")
      tab.click("Erase and start")
    }
    else => {
      choose_file(tab, json.encode(Cellar("Chez Vous")))
      tab.click("Restore")
    }
  }

  tab.visit("/settings")
  tab.click("Download the unreadable book")
  expect tab.downloads().map(file => file.text()) == ["torn page"]
}
