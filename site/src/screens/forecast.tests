import test_tabs { BrowserTab, css }
import ../helpers { open_cellar }

with test_tabs

// Measures a wine's bars on the screen, in days from today, on a timeline of one year.
fn days_drawn(tab: BrowserTab, wine: Str, bar: Str) -> List<(F64, F64)> {
  track = tab.bounding_boxes(css(".track"))[0]
  day_width = track.width / 365.0
  tab.bounding_boxes(css("[aria-label={wine}] .{bar}")).map(box => {
    (((box.x - track.x) / day_width).round(), ((box.x + box.width - track.x) / day_width).round())
  })
}

test "each vintage follows the last" {
  tab = open_cellar("/forecast")
  expect tab.texts(css(".timeline .name")) == ["Tavel", "Morgon"]
  expect tab.texts(css(".lane .year")) == ["2024", "2020", "2022", "2025"]
  expect tab.texts(css(".lane .dates"))
    == ["now – Feb 2029", "now – Mar 11", "Mar 11 – May 10", "Jan 2028 – Apr 2028"]
}

test "the bars are drawn on the days that they stand for" {
  tab = open_cellar("/forecast")
  expect tab.texts(css(".marks span")) == ["2028", "2029", "2030"]
  tab.click("1 yr")
  expect tab.texts(css(".marks span")) == ["Apr", "Jul", "Oct", "2028"]
  expect days_drawn(tab, "Morgon", "in-time") == [(0.0, 10.0), (10.0, 70.0), (306.0, 365.0)]
  expect days_drawn(tab, "Morgon", "gap") == [(70.0, 306.0)]
  expect days_drawn(tab, "Morgon", "window") == [(0.0, 365.0), (0.0, 365.0), (306.0, 365.0)]
  expect days_drawn(tab, "Tavel", "window") == [(0.0, 306.0)]
  expect days_drawn(tab, "Tavel", "too-late") == [(306.0, 365.0)]
}
