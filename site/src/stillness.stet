// Holds Tonight's rows still while she is tapping them, whatever her taps change.
import page { Rect }
import ./messages { time_to_tap_again }
import ./rules/ids { VintageId }
import ./rules/offers { Row }

// These are in pixels. `section` has the rows, and is measured from the page's top left corner.
pub data Layout { main_height: F64, section: Rect, sizes: Map<VintageId, RowSize> }

// A row's other sizes follow from these two.
pub data RowSize { words_height: F64, buttons_width: F64 }

pub var rows: List<Row> = []
pub var layout: Layout? = none

pub fn row_id(row: Row) -> HtmlName { "offer-{Int(row.offer.vintage.id)}" }

// This has to come before the tap's change is drawn.
pub action hold(shown: List<Row>) {
  restart if running

  if @layout is none or shown.size > @rows.size { @layout = measure(shown) }
  @rows = shown
  await sleep(time_to_tap_again)
  forget()
}

pub fn release() {
  hold.stop()
  forget()
}

fn forget() {
  @rows = []
  @layout = none
}

fn measure(shown: [Row]) -> Layout {
  (whole, section) = (box_of("html"), box_of(".service"))
  Layout {
    main_height: box_of("main").height,
    section: Rect { ..section, x: section.x - whole.x, y: section.y - whole.y },
    sizes: Map.of(shown, row => (row.offer.vintage.id, size_of(row))),
  }
}

fn size_of(row: Row) -> RowSize {
  RowSize {
    words_height: box_of("#{row_id(row)} .what").height,
    buttons_width: box_of("#{row_id(row)} .buttons").width,
  }
}

fn box_of(selector: Str) -> Rect { page.rect(selector) else panic("what she taps is drawn") }
