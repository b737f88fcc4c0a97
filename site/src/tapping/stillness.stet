// Pins Tonight's rows in place while she is tapping them, whatever her taps change. The views here
// draw each box that has to keep its place or its size, so no other file deals in those pixels.
import page { Rect }
import router
import ../rules/ids { VintageId }
import ../rules/offers { Offer }
import ./rows { Row, rows_around }

// For this long after a press, her next may land on the same spot.
pub const time_to_tap_again = 3s

// These are in pixels. `section` is measured from the page's top left corner.
data Layout { main_height: F64, section: Rect, sizes: Map<VintageId, RowSize> }

// A row's other sizes follow from these two.
data RowSize { words_height: F64, buttons_width: F64 }

var pinned: List<Row> = []
var layout: Layout? = none

pub fn rows_for(offers: [Offer]) -> List<Row> { rows_around(@pinned, offers) }

// This has to come before the tap's change is drawn.
pub action pin(shown: List<Row>) {
  restart if running

  // Measuring is slow, and a pinned row keeps its size. So after the first tap, it's done only when
  // a row has been added below them, which has no size yet.
  if @layout is none or shown.size > @pinned.size { @layout = measure(shown) }
  @pinned = shown
  await sleep(time_to_tap_again)
  forget()
}

pub fn unpin() {
  pin.stop()
  forget()
}

fn forget() {
  @pinned = []
  @layout = none
}

const section_id: HtmlName = "offers-section"

fn words_id(row: Row) -> HtmlName { "offer-words-{Int(row.offer.vintage.id)}" }
fn buttons_id(row: Row) -> HtmlName { "offer-buttons-{Int(row.offer.vintage.id)}" }

fn measure(shown: [Row]) -> Layout {
  (whole, section) = (box_of("html"), box_of("#{section_id}"))
  Layout {
    main_height: box_of("main").height,
    section: Rect { ..section, x: section.x - whole.x, y: section.y - whole.y },
    sizes: Map.of(shown, row => (row.offer.vintage.id, size_of(row))),
  }
}

fn size_of(row: Row) -> RowSize {
  RowSize {
    words_height: box_of("#{words_id(row)}").height,
    buttons_width: box_of("#{buttons_id(row)}").width,
  }
}

fn box_of(selector: Str) -> Rect { page.rect(selector) else panic("what she taps is drawn") }

// This is the frame's <main>, which outlasts each screen.
pub view Main(children: view(), ...main) {
  task unpin_on_leaving {
    restart on router.url

    unpin()
  }

  <main
    class.pinned={@layout is not none}
    style.min-height={if @layout is some(layout) { "{layout.main_height}px" }}
    ...
  >
    children()
  </main>
}

// This has the rows, and whatever is beside or below them.
pub view Section(children: view(), ...div) {
  live place = @layout?.section

  <div
    id={section_id}
    class.pinned-section={@place is not none}
    style.left={if @place is some(place) { "{place.x}px" }}
    style.top={if @place is some(place) { "{place.y}px" }}
    style.width={if @place is some(place) { "{place.width}px" }}
    ...
  >
    children()
  </div>
}

// Each row has to have one of each of these two.
pub view RowWords(row: Row, children: view(), ...div) {
  live height = @layout?.sizes.get(row.offer.vintage.id)?.words_height

  <div
    id={words_id(row)}
    class.pinned-words={@height is not none}
    style.height={if @height is some(height) { "{height}px" }}
    ...
  >
    children()
  </div>
}

pub view RowButtons(row: Row, children: view(), ...div) {
  live width = @layout?.sizes.get(row.offer.vintage.id)?.buttons_width

  <div
    id={buttons_id(row)}
    class.pinned-buttons={@width is not none}
    style.width={if @width is some(width) { "{width}px" }}
    ...
  >
    children()
  </div>
}

// While the rows are pinned, a button with nothing to serve still hears a tap, and pins them for
// longer. So does a finger that has come down and not yet lifted.
pub view ServeButton(can_serve: Bool, on.tap, on.serve, children: view(), ...button) {
  <button
    disabled={not can_serve and @layout is none}
    aria-disabled={not can_serve}
    on.pointerdown={on.tap()}
    on.click={
      on.tap()
      if can_serve { on.serve() }
    }
    ...
  >
    children()
  </button>
}
