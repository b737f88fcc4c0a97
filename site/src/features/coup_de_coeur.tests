// The vintage that she picks to head the list, on every screen.
import json
import test_tabs { BrowserTab, css, wait }
import ../helpers {
  badges_of, cellar_of, choose, choose_file, go_to_wine, lay_down, open_cellar,
  open_on_new_years_eve, open_with,
}
import ../rules/backup { read_backup }
import ../rules/cellar { Cellar }
import ../rules/fixtures { today }
import ../rules/parties
import ../rules/service
import ../rules/wine { Details, DrinkingWindow, Style }

with test_tabs

const make_it = "Make it the coup de cœur"
const clear_it = "Clear the coup de cœur"

fn chinon_and_morgon() -> Cellar {
  var cellar = cellar_of(Details { name: "Chinon" })
  lay_down(edit cellar, 2022, (2023, 2030), 36, 6)
  _ = cellar.add_wine(Details {
    name: "Morgon",
    producer: "Roux",
    region: "Beaujolais",
    glass_price: 8,
    estimate: 6,
  })

  lay_down(edit cellar, 2021, (2022, 2029), 40, 12)
  lay_down(edit cellar, 2023, (2024, 2031), 44, 24)
  cellar
}

fn pick(tab: BrowserTab, name: Str, year: Str) {
  go_to_wine(tab, name)
  choose(tab, year, make_it)
}

// Returns each section's heading, followed by the names of its wines.
fn carte(tab: BrowserTab) -> List<Text> {
  tab.click("List")
  tab.texts(css(".carte h3, .carte .name"))
}

fn picked_line(tab: BrowserTab) -> List<Text> {
  tab.click("List")
  tab.texts(css(`[aria-label="Coup de cœur"] span`))
}

// Returns each row's title, its badges and the buttons that can serve it.
fn rows(tab: BrowserTab) -> List<Text> {
  tab.click("Tonight")
  List.filled_by(tab.count(css(".offers li")), at => {
    parts = ":is(strong, .badge, button:enabled:not(.icon))"
    tab.texts(css(".offers li:nth-child({at + 1}) {parts}")).join(", ")
  })
}

const usual_rows: List<Text> = ["Chinon 2022, Bottle", "Morgon 2021, Glass, Bottle"]
const usual_carte: List<Text> = ["Au verre", "Morgon 2021", "Rouges", "Chinon 2022", "Morgon 2021"]

fn usual_carte_under(name: Str) -> List<Text> { ["Coup de cœur", "{name}"] + usual_carte }

fn saved_book(tab: BrowserTab) -> Cellar? { read_backup(try tab.stored(:unsent, "cellar")) }

test "the carte opens with her pick, and its other sections stay as they are" {
  tab = open_with(chinon_and_morgon(), "/")
  expect carte(tab) == usual_carte
  pick(tab, "Morgon", "2021")
  expect carte(tab) == usual_carte_under("Morgon 2021")
  expect picked_line(tab) == ["Morgon 2021", "75 cl", "€40", "Roux · Beaujolais"]
}

test "Tonight has the pick first and only once, unless she searches for another wine" {
  tab = open_with(chinon_and_morgon(), "/")
  expect rows(tab) == usual_rows
  pick(tab, "Morgon", "2021")
  expect rows(tab) == ["Morgon 2021, Coup de cœur, Glass, Bottle", "Chinon 2022, Bottle"]
  tab.type("Find a wine", "Chinon")
  expect tab.texts(css(".offers strong")) == ["Chinon 2022"]
}

test "the section is framed, and is printed" {
  tab = open_with(chinon_and_morgon(), "/")
  pick(tab, "Morgon", "2023")
  tab.click("List")
  tab.set_printing(true)
  expect tab.texts(css(".framed h3, .framed .name")) == ["Coup de cœur", "Morgon 2023"]
}

test "a second pick takes the place of the first, and is on the list though it's waiting" {
  tab = open_with(chinon_and_morgon(), "/")
  pick(tab, "Chinon", "2022")
  pick(tab, "Morgon", "2023")
  expect carte(tab) == usual_carte_under("Morgon 2023")
  expect picked_line(tab) == ["Morgon 2023", "75 cl", "€44", "Roux · Beaujolais"]
  expect tab.texts(css("aside li")) == []
  expect rows(tab) == ["Morgon 2023, Coup de cœur, Bottle"] + usual_rows
  expect badges_of(tab, "Chinon", year: "2022") == ["On the list"]
  expect badges_of(tab, "Morgon", year: "2023") == ["On the list", "Coup de cœur"]
  tab.click("Wines")
  expect tab.texts(css("tbody td:nth-child(5)")) == ["2022", "2021, 2023"]
  tab.click("Undo the last change")
  expect carte(tab) == usual_carte_under("Chinon 2022")
  expect tab.texts(css(`[aria-label="Waiting its turn"] li`)) == ["Morgon 2023"]
}

test "selling a pick that is waiting doesn't move it ahead" {
  tab = open_with(chinon_and_morgon(), "/")
  pick(tab, "Morgon", "2023")
  tab.click("Tonight")
  tab.click("Sell a bottle of Morgon 2023")
  expect tab.texts(css(".offers small"))[0] == "Roux · 23 free, next from Rack"
  expect carte(tab) == usual_carte_under("Morgon 2023")
  go_to_wine(tab, "Morgon")
  expect tab.texts(css(".lane span")) == ["2021", "now – Apr 30", "2023", "Apr 30 – Aug 2027"]
  choose(tab, "2023", clear_it)
  expect carte(tab) == usual_carte and rows(tab) == usual_rows
  expect badges_of(tab, "Morgon", year: "2023") == ["Waiting its turn"]
}

test "a pick that is down to its open wine leaves the frame, and keeps its row while it's poured" {
  var cellar = chinon_and_morgon()
  service.sell(edit cellar, today, cellar.wines[1].vintages[0].id, cellar.bins[0].id, 11)
  tab = open_with(cellar, "/")
  pick(tab, "Morgon", "2021")
  tab.click("Tonight")
  tab.click("Pour a glass of Morgon 2021")
  expect carte(tab) == ["Au verre", "Morgon 2021", "Rouges", "Chinon 2022", "Morgon 2023"]
  expect rows(tab)
    == ["Morgon 2021, Coup de cœur, Glass", "Chinon 2022, Bottle", "Morgon 2023, Bottle"]
  for _ in 0..5 { tab.click("Pour a glass of Morgon 2021") }
  wait(3s)
  expect rows(tab) == ["Chinon 2022, Bottle", "Morgon 2023, Glass, Bottle"]
}

test "a pick that she is told to push has its glass, though the carte has none" {
  tab = open_cellar("/")
  pick(tab, "Tavel", "2024")
  expect rows(tab)
    == ["Tavel 2024, Coup de cœur, Push, Glass, Bottle", "Morgon 2020, Glass, Bottle"]
}

test "the pick follows its price, and can still be served first" {
  tab = open_with(chinon_and_morgon(), "/")
  pick(tab, "Morgon", "2023")
  choose(tab, "2023", "Edit the vintage…")
  tab.type("Price of a bottle, in €", "46")
  tab.click("Save")
  expect picked_line(tab) == ["Morgon 2023", "75 cl", "€46", "Roux · Beaujolais"]
  go_to_wine(tab, "Morgon")
  choose(tab, "2023", "Serve this vintage first")
  expect carte(tab) == [
    "Coup de cœur", "Morgon 2023", "Au verre", "Morgon 2023", "Rouges", "Chinon 2022",
    "Morgon 2023",
  ]
  expect badges_of(tab, "Morgon", year: "2021") == ["Waiting its turn"]
}

test "a pick with a namesake is named with its style" {
  var cellar = chinon_and_morgon()
  for style in [Style.white, :red] {
    _ = cellar.add_wine(Details { name: "Sancerre", style })
    lay_down(edit cellar, 2024, (2025, 2030), 40, 6)
  }

  tab = open_with(cellar, "/")
  pick(tab, "Sancerre (red)", "2024")
  expect picked_line(tab)[0] == "Sancerre rouge 2024"
  expect rows(tab)
    == ["Sancerre 2024 (red), Coup de cœur, Bottle", "Sancerre 2024 (white), Bottle"] + usual_rows
}

const is_held_back = "It won't head the carte until it has a bottle that can be listed."

test "a pick that can't be listed is left off, and stays her pick" {
  var cellar = chinon_and_morgon()
  id = cellar.wines[1].vintages[1].id
  reason = each("Too young", "All reserved", "For the kitchen", "Gone")
  match reason {
    "Too young" => cellar.wines[1].vintages[1].window = DrinkingWindow { from: 2028, through: 2031 }
    "All reserved" =>
      parties.reserve(edit cellar, today, parties.add(edit cellar, "Wedding", today), id, 24)
    "For the kitchen" => service.set_kept(edit cellar, today, id, true)
    else => service.sell(edit cellar, today, id, cellar.bins[0].id, 24)
  }

  tab = open_with(cellar, "/")
  go_to_wine(tab, "Morgon")
  if reason == "Gone" { tab.click("Finished (1)") }
  choose(tab, "2023", make_it)
  expect tab.texts(css("[aria-label='2023'] .badge")) == [reason, "Coup de cœur"]
  expect tab.is_visible(is_held_back)
  expect rows(tab) == usual_rows and carte(tab) == usual_carte
  if reason == "Gone" { tab.click("Gone (1)") }
  expect tab.texts(css("[aria-label='{reason}'] li")) == ["Morgon 2023"]
}

test "a pick comes back to the carte by itself" {
  tab = open_with(chinon_and_morgon(), "/")
  pick(tab, "Morgon", "2023")
  choose(tab, "2023", "Keep it for the kitchen")
  expect carte(tab) == usual_carte
  go_to_wine(tab, "Morgon")
  choose(tab, "2023", "Give it back to the dining room")
  expect not tab.is_visible(is_held_back)
  expect carte(tab) == usual_carte_under("Morgon 2023")
}

test "a young pick heads the carte from midnight on New Year's Eve, and no sooner" {
  tab = open_on_new_years_eve("/")
  pick(tab, "Morgon", "2025")
  expect picked_line(tab) == []
  wait(11m)
  expect picked_line(tab) == ["Morgon 2025", "75 cl", "€40", "Duval"]
}

test "the pick is saved, backed up and undone like any change" {
  tab = open_with(chinon_and_morgon(), "/")
  pick(tab, "Chinon", "2022")
  expect tab.is_visible("Chinon 2022 is now the coup de cœur.")
  tab.reload()
  expect badges_of(tab, "Chinon", year: "2022") == ["On the list", "Coup de cœur"]
  tab.click("Settings and backups")
  tab.click("Download")
  go_to_wine(tab, "Chinon")
  choose(tab, "2022", clear_it)
  expect badges_of(tab, "Chinon", year: "2022") == ["On the list"]
  expect saved_book(tab) == chinon_and_morgon()
  tab.click("Settings and backups")
  choose_file(tab, tab.downloads()[0].body)
  tab.click("Restore")
  expect badges_of(tab, "Chinon", year: "2022") == ["On the list", "Coup de cœur"]
  tab.click("Undo the last change")
  expect badges_of(tab, "Chinon", year: "2022") == ["On the list"]
}

test "the pick goes with its vintage or its wine, and comes back with it" {
  tab = open_with(chinon_and_morgon(), "/")
  pick(tab, "Morgon", "2021")
  if each("vintage", "wine") == "wine" {
    tab.click("Remove the wine")
  } else {
    choose(tab, "2021", "Remove the vintage…")
  }

  tab.click("Remove")
  expect saved_book(tab) is some(saved) and saved.coup_de_coeur is none
  tab.click("Undo the last change")
  expect badges_of(tab, "Morgon", year: "2021") == ["On the list", "Coup de cœur"]
}

test "a tab that is behind doesn't clear another's pick, or pick what another has removed" {
  var ours = chinon_and_morgon()
  (elder, successor) = (ours.wines[1].vintages[0].id, ours.wines[1].vintages[1].id)
  ours.coup_de_coeur = elder
  var theirs = Cellar { ..ours, coup_de_coeur: ours.wines[0].vintages[0].id }
  theirs.remove_vintage(successor)
  (year, item, message) = each(
    ("2021", clear_it, "Another tab has just changed the book, so this wasn't saved."),
    ("2023", make_it, "That is no longer in the book."),
  )

  tab = open_with(ours, "/")
  go_to_wine(tab, "Morgon")
  tab.store(:unsent, "cellar", json.encode(theirs), is_heard: false)
  choose(tab, year, item)
  expect tab.is_visible(message) and saved_book(tab) == theirs
}

test "a pick that comes back while she is tapping is last, until 3 seconds after her tap" {
  var cellar = cellar_of(Details { name: "Chinon" })
  lay_down(edit cellar, 2023, (2024, 2033), 36, 24)
  _ = cellar.add_wine(Details { name: "Morgon" })
  lay_down(edit cellar, 2023, (2024, 2033), 40, 1)
  cellar.coup_de_coeur = cellar.wines[1].vintages[0].id
  tab = open_with(cellar, "/")
  tab.click("Sell a bottle of Morgon 2023")
  wait(4s)
  tab.click("Sell a bottle of Chinon 2023")
  for _ in 0..2 { tab.press("ctrl+z") }
  titles = css(".offers :is(strong, .badge)")
  expect tab.texts(titles) == ["Chinon 2023", "Morgon 2023", "Coup de cœur"]
  wait(2900ms)
  expect tab.texts(titles) == ["Chinon 2023", "Morgon 2023", "Coup de cœur"]
  wait(100ms)
  expect tab.texts(titles) == ["Morgon 2023", "Coup de cœur", "Chinon 2023"]
}
