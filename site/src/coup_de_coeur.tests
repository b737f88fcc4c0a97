// The vintage that she picks to head the list, on every screen.
import json
import test_tabs { BrowserTab, css }
import ./helpers { cellar_of, choose, choose_file, lay_down, open_with }
import ./rules/backup { read_backup }
import ./rules/cellar { Cellar }
import ./rules/wine { Details }

with test_tabs

const make_it = "Make it the coup de cœur"
const clear_it = "Clear the coup de cœur"

fn chinon_and_morgon() -> Cellar {
  var cellar = cellar_of(Details { name: "Chinon" })
  lay_down(edit cellar, 2022, (2023, 2030), 36, 6)
  _ = cellar.add_wine(Details {
    name: "Morgon",
    producer: "Roux",
    region: "Beaujolais",
    glass_price: 8,
    estimate: 6,
  })

  lay_down(edit cellar, 2021, (2022, 2029), 40, 12)
  lay_down(edit cellar, 2023, (2024, 2031), 44, 24)
  cellar
}

// This goes by links, since loading an address would forget what can be undone.
fn go_to_wine(tab: BrowserTab, name: Str) {
  tab.click("Wines")
  tab.click(name)
}

fn pick(tab: BrowserTab, name: Str, year: Str) {
  go_to_wine(tab, name)
  choose(tab, year, make_it)
}

fn badges_of(tab: BrowserTab, name: Str, year: Str) -> List<Text> {
  go_to_wine(tab, name)
  tab.texts(css("[aria-label='{year}'] .badge"))
}

fn saved_book(tab: BrowserTab) -> Cellar? { read_backup(try tab.stored(:unsent, "cellar")) }

test "the pick is saved, backed up and undone like any change" {
  tab = open_with(chinon_and_morgon(), "/")
  pick(tab, "Chinon", "2022")
  expect tab.is_visible("Chinon 2022 is now the coup de cœur.")
  tab.reload()
  expect badges_of(tab, "Chinon", "2022") == ["On the list", "Coup de cœur"]
  tab.click("Settings and backups")
  tab.click("Download")
  go_to_wine(tab, "Chinon")
  choose(tab, "2022", clear_it)
  expect badges_of(tab, "Chinon", "2022") == ["On the list"]
  expect saved_book(tab) == chinon_and_morgon()
  tab.click("Settings and backups")
  choose_file(tab, tab.downloads()[0].body)
  tab.click("Restore")
  expect badges_of(tab, "Chinon", "2022") == ["On the list", "Coup de cœur"]
  tab.click("Undo the last change")
  expect badges_of(tab, "Chinon", "2022") == ["On the list"]
}

test "the pick goes with its vintage or its wine, and comes back with it" {
  tab = open_with(chinon_and_morgon(), "/")
  pick(tab, "Morgon", "2021")
  if each("vintage", "wine") == "wine" {
    tab.click("Remove the wine")
  } else {
    choose(tab, "2021", "Remove the vintage…")
  }

  tab.click("Remove")
  expect saved_book(tab) is some(saved) and saved.coup_de_coeur is none
  tab.click("Undo the last change")
  expect badges_of(tab, "Morgon", "2021") == ["On the list", "Coup de cœur"]
}

test "a tab that is behind doesn't clear another's pick, or pick what another has removed" {
  var ours = chinon_and_morgon()
  (elder, successor) = (ours.wines[1].vintages[0].id, ours.wines[1].vintages[1].id)
  ours.coup_de_coeur = elder
  var theirs = Cellar { ..ours, coup_de_coeur: ours.wines[0].vintages[0].id }
  theirs.remove_vintage(successor)
  (year, item, message) = each(
    ("2021", clear_it, "Another tab has just changed the book, so this wasn't saved."),
    ("2023", make_it, "That is no longer in the book."),
  )

  tab = open_with(ours, "/")
  go_to_wine(tab, "Morgon")
  tab.store(:unsent, "cellar", json.encode(theirs), is_heard: false)
  choose(tab, year, item)
  expect tab.is_visible(message) and saved_book(tab) == theirs
}
