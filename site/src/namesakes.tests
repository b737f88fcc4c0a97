// Wines that have one name and different styles, on every screen.
import test_tabs { css }
import ./helpers { lay_down, open_with }
import ./rules/bins
import ./rules/cellar { Cellar }
import ./rules/fixtures { today }
import ./rules/parties
import ./rules/wine { Details, Style }

with test_tabs

fn cellar_with_sancerres() -> Cellar {
  var cellar = Cellar("Chez Nous")
  _ = bins.add(edit cellar, "Rack", 100)
  _ = parties.add(edit cellar, "Wedding", today)
  for style in [Style.white, :red] {
    _ = cellar.add_wine(Details { name: "Sancerre", producer: "Roux", style, glass_price: 8 })
    lay_down(edit cellar, 2024, (2025, 2030), 40, 6)
  }

  _ = cellar.add_wine(Details { name: "Morgon", producer: "Duval", glass_price: 9 })
  lay_down(edit cellar, 2023, (2024, 2030), 42, 6)
  cellar
}

test "a white and a red of one name have their styles, until one is renamed" {
  cellar = cellar_with_sancerres()
  tab = open_with(cellar, "/list")
  expect tab.texts(css(`[aria-label="Au verre"] .name`))
    == ["Sancerre blanc 2024", "Sancerre rouge 2024", "Morgon 2023"]
  expect tab.texts(css("[aria-label=Blancs] .name")) == ["Sancerre 2024"]
  expect tab.texts(css("[aria-label=Rouges] .name")) == ["Sancerre 2024", "Morgon 2023"]
  titles: List<Text> = ["Sancerre 2024 (white)", "Sancerre 2024 (red)", "Morgon 2023"]
  tab.click("Tonight")
  expect tab.texts(css(".offers strong")) == titles
  tab.click("Daybook")
  expect tab.texts(css("tbody td:nth-child(2)")) == titles.reversed()
  tab.click("Parties")
  tab.click("Reserve wine…")
  for option in [
    "Sancerre 2024 (white), Roux (6 free)",
    "Sancerre 2024 (red), Roux (6 free)",
    "Morgon 2023, Duval (6 free)",
  ] {
    tab.type("Wine", option)
  }

  tab.visit("/wines/{Int(cellar.wines[1].id)}")
  tab.click("Edit")
  tab.type("Name", "Belle Dame")
  tab.click("Save")
  tab.click("Tonight")
  expect tab.texts(css(".offers strong")) == ["Sancerre 2024", "Belle Dame 2024", "Morgon 2023"]
  tab.click("List")
  expect tab.texts(css(`[aria-label="Au verre"] .name`))[0] == "Sancerre 2024"
}
