import json
import test_tabs { css, open_tab, wait }
import ../helpers {
  cellar_of, cellar_with_magnums, lay_down, load, open_cellar, open_on_new_years_eve, open_with,
  small_cellar,
}
import ../rules/cellar { Cellar }
import ../rules/fixtures { today }
import ../rules/service
import ../rules/wine { Details }

with test_tabs

test "a sale and a glass show in the day's figures, and survive a reload" {
  tab = open_cellar("/")
  expect tab.texts(css(".stats dd")) == ["68 bottles", "0 bottles", "0 ml", "0 ml"]
  tab.click("Sell a bottle of Tavel 2024")
  tab.click("Pour a glass of Morgon 2020")
  tab.click("Pour a glass of Morgon 2020")
  tab.reload()
  expect tab.texts(css(".stats dd")) == ["66 bottles", "1 bottle", "240 ml", "0 ml"]
  expect tab.texts(css(".offers small"))
    == ["23 free, next from Rack", "Duval · 1 free, next from Rack · 510 ml open"]
}

test "the successor takes over the bottle first, and the glass once the last bottle is poured" {
  tab = open_cellar("/")
  tab.click("Sell a bottle of Morgon 2020")
  tab.click("Pour a glass of Morgon 2020")
  expect tab.is_disabled("Sell a bottle of Morgon 2020")
  tab.click("List")
  expect tab.texts(css(".carte .name")) == ["Morgon 2020", "Tavel 2024", "Morgon 2022"]
  tab.back()
  for _ in 0..5 { tab.click("Pour a glass of Morgon 2020") }
  wait(3s)
  expect tab.texts(css(".offers strong")) == ["Tavel 2024", "Morgon 2022"]
}

test "a finished row stays for 3 seconds, or until she searches or leaves the screen" {
  tab = open_cellar("/")
  for _ in 0..2 { tab.click("Sell a bottle of Morgon 2020") }
  wait(2900ms)
  expect tab.texts(css(".offers .what"))[1..]
    == ["Morgon 2020 No longer offered", "Morgon 2022 Duval · 12 free, next from Rack"]
  expect ["Pour a glass", "Sell a bottle"].all(it => tab.is_disabled("{it} of Morgon 2020"))
  match each("waits", "searches", "leaves") {
    "waits" => wait(100ms)
    "searches" => tab.type("Find a wine", "2")
    else => {
      tab.click("List")
      tab.back()
    }
  }

  expect tab.texts(css(".offers strong")) == ["Tavel 2024", "Morgon 2022"]
}

test "a young vintage is offered from midnight on New Year's Eve, and no sooner" {
  tab = open_on_new_years_eve("/")
  expect tab.texts(css(".offers strong")) == ["Tavel 2024"]
  wait(11m)
  expect tab.texts(css(".offers strong")) == ["Tavel 2024", "Morgon 2025"]
}

test "a slip of the finger can be undone and redone" {
  tab = open_cellar("/")
  expect tab.is_disabled("Undo the last change")
  for _ in 0..3 { tab.click("Sell a bottle of Tavel 2024") }
  tab.click(css(".toast button", text: "Undo"))
  tab.click("Undo the last change")
  expect tab.texts(css(".stats dd"))[1] == "1 bottle"
  tab.click("Redo")
  tab.reload()
  expect tab.texts(css(".stats dd"))[1] == "2 bottles"
}

test "two tabs add to the same book, and neither undoes the other's work" {
  bar = open_cellar("/")
  kitchen = open_tab("/")
  bar.click("Sell a bottle of Morgon 2020")
  kitchen.click("Sell a bottle of Morgon 2020")
  wait(3s)
  expect bar.texts(css(".offers strong")) == ["Tavel 2024", "Morgon 2022"]
  expect bar.is_disabled("Undo the last change")
  expect bar.count(css(".toast")) == 0 and kitchen.count(css(".toast")) == 1
}

test "undo and redo don't erase a change that this tab hasn't heard of yet" {
  tab = open_cellar("/")
  for _ in 0..2 { tab.click("Sell a bottle of Tavel 2024") }
  button = each("Undo the last change", css(".toast button", text: "Undo"), "Redo")
  if button == "Redo" { tab.click("Undo the last change") }
  theirs = json.encode(Cellar { ..small_cellar(), bistro: "Chez Vous" })
  tab.store(:unsent, "cellar", theirs, is_heard: false)
  tab.click(button)
  expect tab.stored(:unsent, "cellar") == theirs
  expect tab.is_visible("Tonight at Chez Vous")
  expect tab.is_disabled("Undo the last change") and tab.is_disabled("Redo")
}

test "the search finds a wine by its grower" {
  tab = open_cellar("/")
  tab.type("Find a wine", "duval ")
  expect tab.texts(css(".offers strong")) == ["Morgon 2020"]
  tab.type("Find a wine", "Pauillac")
  expect tab.is_visible("Nothing on the list has that name.")
}

test "a wine that she is told to push can be poured at once" {
  tab = open_cellar("/")
  expect tab.texts(css(".what:has(.badge) strong")) == ["Tavel 2024"]
  tab.click("Pour a glass of Tavel 2024")
  expect tab.texts(css(".open-bottles .left")) == ["600 ml left"]
}

test "so can a last open bottle that she is told to push, though it isn't on the list" {
  var cellar = small_cellar()
  (elder, rack) = (cellar.wines[1].vintages[0].id, cellar.bins[0].id)
  service.deliver(edit cellar, today, elder, rack, 1)
  service.draw(edit cellar, today, elder, :cooked, 250)
  tab = open_with(cellar, "/")
  expect tab.has_text(css("aside p"), "Push Tavel 2023 by the glass tonight.")
  expect tab.texts(css(".what:has(.badge) strong")) == ["Tavel 2023"]
  expect tab.is_disabled("Sell a bottle of Tavel 2023")
  for _ in 0..3 { tab.click("Pour a glass of Tavel 2023") }
  wait(3s)
  expect tab.texts(css(".offers strong")) == ["Tavel 2024", "Morgon 2020"]
  expect tab.texts(css(".what:has(.badge) strong")) == ["Tavel 2024"]
}

test "a magnum is told apart from the bottle of the same wine" {
  tab = open_with(cellar_with_magnums(), "/")
  expect tab.texts(css(".offers strong")) == ["Tavel 2024", "Morgon 2020", "Morgon 2020 (1500 ml)"]
}

test "the warning names at most three wines to push, though each has its badge and its glass" {
  var cellar = cellar_of(Details { name: "Anjou", estimate: 1 })
  lay_down(edit cellar, 2024, (2025, 2027), 30, 11)
  tab = open_with(cellar, "/")
  expect tab.texts(css("aside p"))
    == ["1 bottle will outlast its best years. Push Anjou 2024 by the glass tonight."]
  for name in ["Brouilly", "Cahors", "Fleurie"] {
    _ = cellar.add_wine(Details { name, estimate: 1 })
    lay_down(edit cellar, 2024, (2025, 2027), 30, 11)
  }

  expect load(tab, cellar).texts(css("aside p")) == [
    "4 bottles will outlast their best years. Push Anjou 2024, Brouilly 2024, and Cahors 2024 by the glass tonight.",
  ]
  expect tab.texts(css(".offers :is(.badge, button:enabled:not(.icon))"))
      .chunks(3)
      .map(it => it.join(" "))
    == List.filled(4, Text("Push Glass Bottle"))
}
