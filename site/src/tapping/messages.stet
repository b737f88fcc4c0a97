// The messages that say what was recorded or refused. They keep clear of what she has just pressed.
import page { Rect }
import widgets/toasts
import ./clearing { Band, clearing }
import ./stillness { time_to_tap_again }

// These are in pixels. The messages lie between the frame's bars, and along the left edge, since
// the buttons that are pressed all evening are on the right.
const left = 16
const width = 336
const bar_height = 64
const margin = 8
const room_for_one = 96
const room_for_two = 160

data Press { button: Rect, at: Moment }

// The messages start `offset` from the window's top or bottom, and grow no taller than `room`.
data Place { is_high: Bool, offset: Int, room: Int }

var presses: List<Press> = []
var place = Place { is_high: false, offset: bar_height, room: room_for_two }

pub fn show_error(text: Str) {
  make_way()
  toasts.show(text, kind: :error)
}

// Waits until the message is gone, and returns whether she pressed its Undo.
pub fn show_with_undo(text: Str) -> Bool {
  make_way()
  await toasts.show_with_button(text, "Undo", duration: 6s)
}

// A finger leaves a button hovered, though not every browser gives it the focus.
pub fn note_pointer() { note_press(":is(button, [role=menuitem]):hover") }

fn note_press(selector: Str) {
  button = page.rect(selector) else return
  now = Clock.now()
  @presses.retain(press => now - press.at <= time_to_tap_again)
  @presses.push(Press { button, at: now })
}

fn make_way() {
  note_press(":is(button, [role=menuitem]):focus")
  (_, height) = Window.size()
  taken = @presses
    .map(it => it.button)
    .filter(it => it.x < F64(left + width + margin))
    .map(it => Band {
      top: it.y.floor().to_int_clamped(0, height) - margin,
      bottom: (it.y + it.height).ceil().to_int_clamped(0, height) + margin,
    })

  @place = place_in(Band { top: bar_height, bottom: height - bar_height - margin }, taken, height)

  // It's better to cover a bar than to cut the message short.
  if @place.room < room_for_one {
    @place = place_in(Band { top: 0, bottom: height }, taken, height)
  }
}

fn place_in(within: Band, taken: [Band], window_height: Int) -> Place {
  band = clearing(within, taken, room_for_two)
  is_high = band.bottom < within.bottom
  Place {
    is_high,
    offset: if is_high { band.top } else { window_height - band.bottom },
    room: band.height(),
  }
}

pub view Messages() {
  <toasts.ToastList
    class="screen-only"
    class.high={@place.is_high}
    style.--offset="{@place.offset}px"
    style.--left="{left}px"
    style.max-width="{width}px"
    style.max-height="{@place.room}px"
  />
}
