// Wines that have one name and different styles, on every screen.
import test_tabs { BrowserTab, css }
import ../helpers { empty_cellar, lay_down, lay_down_gone, open_with }
import ../rules/cellar { Cellar }
import ../rules/fixtures { today }
import ../rules/parties
import ../rules/wine { Details, Style }

with test_tabs

fn cellar_with_sancerres() -> Cellar {
  var cellar = empty_cellar()
  _ = parties.add(edit cellar, "Wedding", today)
  for style in [Style.white, :red] {
    _ = cellar.add_wine(Details { name: "Sancerre", producer: "Roux", style, glass_price: 8 })
    lay_down(edit cellar, 2024, (2025, 2030), 40, 6)
  }

  _ = cellar.add_wine(Details { name: "Morgon", producer: "Duval", glass_price: 9 })
  lay_down(edit cellar, 2023, (2024, 2030), 42, 6)
  cellar
}

test "a white and a red of one name have their styles, until one is renamed" {
  cellar = cellar_with_sancerres()
  tab = open_with(cellar, "/list")
  expect tab.texts(css(`[aria-label="Au verre"] .name`))
    == ["Sancerre blanc 2024", "Sancerre rouge 2024", "Morgon 2023"]
  expect tab.texts(css("[aria-label=Blancs] .name")) == ["Sancerre 2024"]
  expect tab.texts(css("[aria-label=Rouges] .name")) == ["Sancerre 2024", "Morgon 2023"]
  titles: List<Text> = ["Sancerre 2024 (white)", "Sancerre 2024 (red)", "Morgon 2023"]
  tab.click("Tonight")
  expect tab.texts(css(".offers strong")) == titles
  tab.click("Daybook")
  expect tab.texts(css("tbody td:nth-child(2)")) == titles.reversed()
  tab.click("Parties")
  tab.click("Reserve wine…")
  for option in [
    "Sancerre 2024 (white), Roux (6 free)",
    "Sancerre 2024 (red), Roux (6 free)",
    "Morgon 2023, Duval (6 free)",
  ] {
    tab.type("Wine", option)
  }

  tab.visit("/wines/{Int(cellar.wines[1].id)}")
  tab.click("Edit")
  tab.type("Name", "Belle Dame")
  tab.click("Save")
  tab.click("Tonight")
  expect tab.texts(css(".offers strong")) == ["Sancerre 2024", "Belle Dame 2024", "Morgon 2023"]
  tab.click("List")
  expect tab.texts(css(`[aria-label="Au verre"] .name`))[0] == "Sancerre 2024"
}

data Words { style: Style, english: Text, french: Text }

const words: List<Words> = [
  Words { style: :sparkling, english: "sparkling", french: "effervescent" },
  Words { style: :white, english: "white", french: "blanc" },
  Words { style: :rose, english: "rosé", french: "rosé" },
  Words { style: :red, english: "red", french: "rouge" },
  Words { style: :sweet, english: "sweet", french: "doux" },
]

// The two names differ only in case, which shows which wine a text is about. Each wine has a
// vintage that is gone, one that is fading, one that waits, and a gap before one that is too young.
fn cellar_with_namesakes(bottle: Style, magnum: Style) -> Cellar {
  var cellar = empty_cellar()
  _ = parties.add(edit cellar, "Wedding", today)
  for details in [
    Details { name: "CÔTEAU", producer: "Duval", style: magnum, bottle_size: 1500, glass_price: 9 },
    Details { name: "Côteau", producer: "Roux", style: bottle },
  ] {
    _ = cellar.add_wine(Details { ..details, estimate: 1 })
    lay_down_gone(edit cellar, 2022, (2023, 2026), 40)
    lay_down(edit cellar, 2023, (2024, 2027), 40, 20)
    lay_down(edit cellar, 2024, (2025, 2030), 40, 2)
    lay_down(edit cellar, 2025, (2035, 2040), 40, 2)
  }

  cellar.wines[1].prefers_estimate = true
  parties.reserve(edit cellar, today, cellar.parties[0].id, cellar.wines[0].vintages[3].id, 1)
  cellar
}

// Each title is a name, and what has to follow it or its year. A name may go without that only in
// its own field, on the carte, and in the heading that has the style beneath it.
fn expect_titles(tab: BrowserTab, titles: [(Str, Text)]) {
  options = tab.texts(css("option")).join("\n")
  downloads = tab.downloads().map(file => file.text()).join("\n")
  var rest = [tab.title(), tab.screen(), options, downloads].join("\n")
  for (name, note) in titles {
    rest = rest.replace("{name} {note}", "").replace("<Name: \"{name}\">", "")
    for year in 2022..=2025 { rest = rest.replace("{name} {year} {note}", "") }
    bare = rest.lines().filter(line => line.contains(name))
    expect bare.sum(line => line.split_text(name).list().size - 1)
      == tab.count(css("h1, .carte .name"), showing: name)
  }
}

// These go through every screen and form that names a wine, starting from the last wine's page.
const errands: List<List<Text>> = [
  ["Finished (1)", "More for 2022", "Remove the vintage…", "Remove"],
  ["Remove the wine", "Cancel"],
  [css("[aria-label='2023'] button", text: "Sell"), "Record"],
  [css("[aria-label='2023'] button", text: "Pour"), "Record"],
  ["More for 2023", "Open a bottle"],
  ["More for 2023", "Take a delivery…", "Record"],
  ["More for 2023", "Move to another bin…", "Cancel"],
  ["More for 2023", "Correct the count…", "Cancel"],
  ["Edit", "Save"],
  [css(".glasses button"), "Go by the daybook"],
  ["More for 2024", "Make it the coup de cœur", "More for 2024", "Clear the coup de cœur"],
  ["More for 2024", "Make it the coup de cœur"],
  ["More for 2024", "Serve this vintage first"],
  ["More for 2025", "Keep it for the kitchen", "Tonight", css(".shares button"), "Record"],
  [css(".shares a"), "More for 2025", "Give it back to the dining room"],
  ["Tonight", css(".offers li:first-child [aria-label^=Pour]")],
  [css(".offers li:last-child [aria-label^=Sell]")],
  [css(".open-bottles li:first-child button", text: "Use…"), "Record"],
  [css(".open-bottles li:first-child button", text: "Discard the rest")],
  ["Forecast", "Wines", "Bins"],
  ["Parties", "Reserve wine…", "Cancel", "Settle…", "Cancel", css("[aria-label^=Free]")],
  ["Daybook", "Download CSV", "Opened bottles"],
  ["List", "Gone (1)", "Go to a wine"],
]

test "wherever a wine is named, it has its style if one of that name has another" {
  set_time_limit(2m)
  at = each(0, 2, 4)
  (bottle, magnum) = (words[at], words[(at + 1) % words.size])
  cellar = cellar_with_namesakes(bottle.style, magnum.style)
  tab = open_with(cellar, "/wines/{Int(cellar.wines[1].id)}")
  for press in errands.flat_map(errand => errand) {
    tab.click(press)
    expect_titles(tab, [
      ("Côteau", "({bottle.english})"),
      ("CÔTEAU", "({magnum.english}, 1500 ml)"),
    ])
  }

  expect tab.texts(css(`[aria-label="Au verre"] .name`)).sorted()
    == ["CÔTEAU {magnum.french} 2023", "Côteau {bottle.french} 2024"]
}

test "a message about adding or editing a wine names it as the book then does" {
  tab = open_with(cellar_with_sancerres(), "/wines")
  tab.click("Add a wine")
  tab.type("Name", " morgon ")
  tab.type("Style", "Rosé")
  tab.click("Save")
  expect tab.is_visible("Added morgon (rosé).")
  for (field, typed, message) in [
    ("Bottle, in ml", "1500", "Changed morgon (rosé, 1500 ml)."),
    ("Style", "Red", "Changed morgon (1500 ml)."),
    ("Name", "Sancerre", "Changed Sancerre (red, 1500 ml)."),
  ] {
    tab.click("Edit")
    tab.type(field, typed)
    tab.click("Save")
    expect tab.is_visible(message)
  }
}
