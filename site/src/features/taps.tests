// Taps in quick succession, in a real browser, where what is under her finger decides what happens.
import json
import test_tabs { BoundingBox, BrowserTab, css, in_row, open_blank_tab, wait }
import ../helpers { cellar_of, lay_down, load, wait_until }
import ../rules/backup { read_backup }
import ../rules/cellar { Cellar }
import ../rules/journal { Entry }
import ../rules/service
import ../rules/fixtures { day, today }
import ../rules/wine { Details }

with test_tabs

data Screen { width: Int, height: Int, is_touch: Bool = true }

const tablet = Screen { width: 768, height: 1024 }
const phone = Screen { width: 390, height: 844 }
const small_phone = Screen { width: 360, height: 640 }
const phone_on_its_side = Screen { width: 844, height: 390 }
const desk = Screen { width: 1280, height: 900, is_touch: false }

fn each_screen() -> Screen { each(tablet, phone, small_phone, phone_on_its_side, desk) }

fn open_sample(screen: Screen, on_day: Str = "2027-03-01") -> BrowserTab {
  tab = open_blank_tab()
  if screen.is_touch { tab.add_touch_screen() }
  tab.resize(screen.width, screen.height)
  wait_until(on_day)
  tab.set_frame_rate(5)
  tab.visit("/")
  tab
}

// Taps the middle of a box on the screen, whatever is there by now.
fn tap_at(tab: BrowserTab, spot: BoundingBox) {
  page = tab.bounding_box(css("html"))
  (x, y) = (spot.x + spot.width / 2.0 - page.x, spot.y + spot.height / 2.0 - page.y)
  tab.finger_down(css("html"), x, y)
  tab.finger_up()
}

// Scrolls as far as the page allows toward having the target end at `bottom`, and returns its box.
fn scroll_to(tab: BrowserTab, target: Str, bottom: F64) -> BoundingBox {
  box = tab.bounding_box(target)
  tab.scroll_by(css(".brand"), 0.0, box.y + box.height - bottom)
  wait(1s)
  tab.bounding_box(target)
}

fn figures(tab: BrowserTab) -> List<Text> { tab.texts(css(".stats dd"))[..3] }

const undo = ".toast button:not([aria-label=Dismiss])"

test "two taps on one spot sell two bottles, and the message's Undo takes back one" {
  set_time_limit(2m)
  (screen, pause) = (each(tablet, phone), each(400ms, 1s, 4s))
  tab = open_sample(screen)
  button = "Sell a bottle of Côtes du Rhône 2025"
  if screen == phone {
    _ = scroll_to(tab, button, tab.bounding_box(css("nav")).y - 24.0)
  }

  spot = tab.bounding_box(button)
  tap_at(tab, spot)
  wait(pause)
  tap_at(tab, spot)
  expect figures(tab) == ["447 bottles", "2 bottles", "0 ml"]
  expect tab.has_text(css(".toast"), "Sold a bottle of Côtes du Rhône 2025, from D1.")
  wait(1s)
  tap_at(tab, tab.bounding_box(css(undo)))
  expect figures(tab) == ["448 bottles", "1 bottle", "0 ml"]
}

fn is_clear_of_messages(tab: BrowserTab, spot: BoundingBox) -> Bool {
  tab.bounding_boxes(css(".toast")).all(message => not message.overlaps(spot))
}

// These are near the top, in the middle and near the bottom of what lies between the bars.
fn heights_on(screen: Screen) -> List<F64> {
  height = F64(screen.height)
  [120.0, height / 2.0, height - 130.0, height - 80.0]
}

test "a message never covers the button that she pressed, wherever that is on the screen" {
  set_time_limit(3m)
  screen = each_screen()
  tab = open_sample(screen)
  for (address, button) in [
    ("/", "Pour a glass of Côtes du Rhône 2025"),
    ("/", "Still good: Bandol Rosé 2024"),
    ("/", "Discard the rest of Sauternes 2016"),
    ("/forecast", css(".glasses li:first-child button")),
  ] {
    tab.visit(address)
    for at, bottom in heights_on(screen) {
      spot = scroll_to(tab, button, bottom)
      if at == 2 { tab.press_in(button, "enter") } else { tap_at(tab, spot) }
      wait(500ms)
      expect is_clear_of_messages(tab, spot)
      tab.click(css(undo))
      wait(4s)
    }
  }
}

test "in a window with little room, the message is still whole, and clear of the buttons" {
  set_time_limit(2m)
  tab = open_sample(Screen { width: each(320, 568), height: 300 })
  spot = scroll_to(tab, "Sell a bottle of Meursault 2019", 170.0)
  tap_at(tab, spot)
  wait(500ms)
  message = tab.bounding_box(css(".toast"))
  expect not message.overlaps(spot)
  expect tab.bounding_boxes(css(".toast > *")).all(part => {
    message.y <= part.y and part.y + part.height <= message.y + message.height
  })
}

test "a message keeps clear of a form's button and of a menu's item too" {
  set_time_limit(2m)
  tab = open_sample(each(small_phone, Screen { width: 360, height: 420 }))
  tab.tap("Morgon Côte du Py 2021")
  for steps in [["More for 2021", "Open a bottle"], [in_row("2021", "Sell"), "Record"]] {
    tab.tap(steps[0])
    wait(1s)
    tab.focus(steps[1])
    spot = tab.bounding_box(steps[1])
    tab.tap(steps[1])
    wait(500ms)
    expect is_clear_of_messages(tab, spot)
    wait(7s)
  }
}

const serving_buttons = ".offers button:not(.icon)"

test "after taps on several rows, no message covers any of them, and no Undo covers any row's" {
  set_time_limit(3m)
  (screen, is_upward) = (each_screen(), each(false, true))
  tab = open_sample(screen)
  _ = scroll_to(tab, "Sell a bottle of Côtes du Rhône 2025", F64(screen.height) - 80.0)
  buttons = tab.bounding_boxes(css(".offers [aria-label^=Sell]"))
  var in_view = buttons.filter(it => 70.0 < it.y < F64(screen.height) - 110.0)
  if is_upward { in_view.reverse() }
  var tapped = List<BoundingBox>()
  for spot in in_view + in_view {
    // She can only aim at a button that she sees.
    if not tapped.is_empty() and not is_clear_of_messages(tab, spot) { continue }
    tap_at(tab, spot)
    tapped.push(spot)
    wait(400ms)
    expect tapped[max(0, tapped.size - 6)..].all(it => is_clear_of_messages(tab, it))
    undo_box = tab.bounding_box(css(undo))
    expect tab.bounding_boxes(css(serving_buttons)).all(it => not it.overlaps(undo_box))
  }
}

test "eight taps on one Glass pour eight glasses of it, though the seventh ends the warning" {
  set_time_limit(2m)
  var cellar = cellar_of(Details { name: "Chinon", glass_price: 8 })
  lay_down(edit cellar, 2020, (2021, 2027), 40, 7, on_day: day("2027-12-02"))
  for name in ["Morgon", "Fleurie"] {
    _ = cellar.add_wine(Details { name, glass_price: 9 })
    lay_down(edit cellar, 2023, (2024, 2033), 40, 24, on_day: day("2027-12-02"))
  }

  tab = load(open_sample(each(tablet, desk), on_day: "2027-12-02"), cellar)
  expect tab.has_text(css("aside"), "Push Chinon 2020 by the glass tonight.")
  spot = tab.bounding_box("Pour a glass of Chinon 2020")
  for _ in 0..8 {
    tap_at(tab, spot)
    wait(1s)
  }

  expect tab.count(css("aside")) == 0
  expect figures(tab) == ["53 bottles", "0 bottles", "960 ml"]
  expect tab.texts(css(".open-bottles strong")) == ["Chinon 2020"]
}

fn cellar_with_a_last_chinon(has_successor: Bool) -> Cellar {
  var cellar = cellar_of(Details { name: "Chinon" })
  lay_down(edit cellar, 2023, (2024, 2033), 40, 1)
  if has_successor { lay_down(edit cellar, 2024, (2025, 2034), 40, 12) }
  for name in ["Fleurie", "Morgon"] {
    _ = cellar.add_wine(Details { name })
    lay_down(edit cellar, 2023, (2024, 2033), 40, 24)
  }

  cellar
}

test "a second tap after the last bottle sells nothing, and a successor is there 4 seconds later" {
  set_time_limit(2m)
  has_successor = each(false, true)
  tab = load(open_sample(tablet), cellar_with_a_last_chinon(has_successor))
  spot = tab.bounding_box("Sell a bottle of Chinon 2023")
  tap_at(tab, spot)
  wait(1s)
  tap_at(tab, spot)
  expect figures(tab)
    == [if has_successor { "60 bottles" } else { "48 bottles" }, "1 bottle", "0 ml"]
  wait(4s)
  tap_at(tab, spot)
  next = if has_successor { "Chinon 2024" } else { "Fleurie 2023" }
  expect tab.texts(css(".toast"))[0].contains("Sold a bottle of {next}, from Rack.")
}

// Within a few taps, each of these rows goes, changes its buttons, or rewrites the warning. Pouring
// also lengthens a row's words, and lengthens or shortens the list of open bottles.
fn cellar_on_the_brink() -> Cellar {
  var cellar = cellar_of(Details { name: "Tavel", glass_size: 375, estimate: 1 })
  lay_down(edit cellar, 2024, (2025, 2027), 30, 11)
  producer = "Domaine des Trois Vents"
  _ = cellar.add_wine(Details { name: "Morgon", producer, glass_size: 375, glass_price: 8 })
  lay_down(edit cellar, 2020, (2022, 2029), 44, 1)
  lay_down(edit cellar, 2022, (2024, 2031), 42, 12)
  _ = cellar.add_wine(Details { name: "Fleurie", producer, glass_price: 9 })
  lay_down(edit cellar, 2023, (2024, 2033), 40, 24)
  _ = cellar.add_wine(Details { name: "Chinon", glass_size: 250, glass_price: 8 })
  lay_down(edit cellar, 2023, (2024, 2033), 40, 2)
  service.open_bottle(edit cellar, today, cellar.wines[3].vintages[0].id)
  cellar
}

// Returns what the daybook has as served, as "Sell a bottle of Morgon 2020" and the like.
fn served(tab: BrowserTab) -> List<Text> {
  saved = read_backup(tab.stored(:unsent, "cellar") else "") else panic("the book is saved")
  saved.journal.entries.filter(it => it.movement != :delivered).map(it => button_for(saved, it))
}

fn button_for(cellar: Cellar, entry: Entry) -> Text {
  wine = cellar.wine_of(entry.vintage) else panic("an entry's vintage is in the book")
  year = wine.vintage(entry.vintage)?.name() else ""
  "{if entry.movement == :sold { "Sell a bottle" } else { "Pour a glass" }} of {wine.details.name} {year}"
}

// A pressed button shrinks a little, about its middle.
fn middle_of(box: BoundingBox) -> (F64, F64) {
  ((box.x + box.width / 2.0).round(), (box.y + box.height / 2.0).round())
}

// Each is a button, and how many of four taps on it find something to serve.
const brink_buttons: List<(Text, Int)> = [
  ("Pour a glass of Tavel 2024", 2),
  ("Sell a bottle of Tavel 2024", 4),
  ("Pour a glass of Morgon 2020", 2),
  ("Sell a bottle of Morgon 2020", 1),
  ("Pour a glass of Fleurie 2023", 4),
  ("Pour a glass of Chinon 2023", 4),
  ("Sell a bottle of Chinon 2023", 1),
]

test "as long as she taps on, a spot serves what it first did or nothing, and no button moves" {
  set_time_limit(3m)
  tab = open_sample(each_screen())
  for (button, servings) in brink_buttons {
    _ = load(tab, cellar_on_the_brink())

    // The page is scrolled to its end if the button can still be seen there.
    spot = scroll_to(tab, button, 120.0)
    bottle_buttons = tab.bounding_boxes(css(".offers [aria-label^=Sell]"))
    var last_seen = figures(tab), changes = 0
    for _ in 0..4 {
      tap_at(tab, spot)
      wait(2900ms)
      expect served(tab) == [button]
      expect tab.bounding_boxes(css(".offers [aria-label^=Sell]"))[..4].map(middle_of)
        == bottle_buttons.map(middle_of)
      changes += Int(figures(tab) != last_seen)
      last_seen = figures(tab)
    }

    expect changes == servings
  }
}

test "a spot holds through an alert that the book wasn't saved, or a change in another tab" {
  set_time_limit(2m)
  tab = load(open_sample(each(tablet, phone)), cellar_on_the_brink())
  is_full = each(false, true)
  tab.set_storage_full(is_full)
  spot = scroll_to(tab, "Sell a bottle of Fleurie 2023", 700.0)
  tap_at(tab, spot)
  if is_full {
    expect tab.count(css(".alert.danger")) == 1
  } else {
    var theirs = cellar_on_the_brink()
    theirs.remove_wine(theirs.wines[0].id)
    tab.store(:unsent, "cellar", json.encode(theirs))
  }

  wait(1s)
  tap_at(tab, spot)
  expect figures(tab)[1] == if is_full { "2 bottles" } else { "1 bottle" }
  expect tab.has_text(css(".toast"), "Sold a bottle of Fleurie 2023")
}

test "the other rows answer at once, and each spot that she has tapped holds" {
  set_time_limit(2m)
  tab = load(open_sample(tablet), cellar_on_the_brink())
  buttons: List<Text> = [
    "Sell a bottle of Morgon 2020",
    "Sell a bottle of Tavel 2024",
    "Pour a glass of Fleurie 2023",
  ]
  spots = buttons.map(button => tab.bounding_box(button))
  for spot in spots + spots {
    tap_at(tab, spot)
    wait(100ms)
  }

  expect served(tab) == buttons and figures(tab)[1..] == ["3 bottles", "240 ml"]
  tab.tap("Sell a bottle of Morgon 2022")
  expect served(tab) == buttons + ["Sell a bottle of Morgon 2022"]
}
