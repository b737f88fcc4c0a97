// Taps in quick succession, in a real browser, where what is under her finger decides what happens.
import test_tabs { BoundingBox, BrowserTab, css, open_blank_tab, wait }

with test_tabs

data Screen { width: Int, height: Int, is_touch: Bool = true }

const tablet = Screen { width: 768, height: 1024 }
const phone = Screen { width: 390, height: 844 }

fn open_sample(screen: Screen) -> BrowserTab {
  tab = open_blank_tab()
  if screen.is_touch { tab.add_touch_screen() }
  tab.resize(screen.width, screen.height)
  tab.visit("/")
  tab
}

// Taps the middle of a box on the screen, whatever is there by now.
fn tap_at(tab: BrowserTab, spot: BoundingBox) {
  page = tab.bounding_box(css("html"))
  (x, y) = (spot.x + spot.width / 2.0 - page.x, spot.y + spot.height / 2.0 - page.y)
  tab.finger_down(css("html"), x, y)
  tab.finger_up()
}

// Scrolls as far as the page allows toward having the target end at `bottom`, and returns its box.
fn scroll_to(tab: BrowserTab, target: Str, bottom: F64) -> BoundingBox {
  box = tab.bounding_box(target)
  tab.scroll_by(css(".brand"), 0.0, box.y + box.height - bottom)
  wait(1s)
  tab.bounding_box(target)
}

fn figures(tab: BrowserTab) -> List<Text> { tab.texts(css(".stats dd"))[..3] }

const undo = ".toast button:not([aria-label=Dismiss])"

test "two taps on one spot sell two bottles, and the message's Undo takes back one" {
  set_time_limit(2m)
  (screen, pause) = (each(tablet, phone), each(400ms, 1s, 4s))
  tab = open_sample(screen)
  button = "Sell a bottle of Côtes du Rhône 2025"
  if screen == phone {
    _ = scroll_to(tab, button, tab.bounding_box(css("nav")).y - 24.0)
  }

  spot = tab.bounding_box(button)
  tap_at(tab, spot)
  wait(pause)
  tap_at(tab, spot)
  expect figures(tab) == ["447 bottles", "2 bottles", "0 ml"]
  expect tab.has_text(css(".toast"), "Sold a bottle of Côtes du Rhône 2025, from D1.")
  wait(1s)
  tap_at(tab, tab.bounding_box(css(undo)))
  expect figures(tab) == ["448 bottles", "1 bottle", "0 ml"]
}
