// Finds room on the screen for a message, away from the buttons that she has been pressing.

// A strip across the window, in pixels from its top.
pub data Band { top: Int, bottom: Int }

pub fn Band.height(self) -> Int { @bottom - @top }

// Returns the lowest clear part of `within` if that is `roomy`, and otherwise the tallest. It has
// no height if there is none.
pub fn clearing(within: Band, taken: [Band], roomy: Int) -> Band {
  claim result.bottom <= result.top
    or every band in taken { band.bottom <= result.top or result.bottom <= band.top }

  // With one button to avoid, the message gets `roomy`, or else half of what the button leaves.
  claim if taken is [only] and within.top <= only.top <= only.bottom <= within.bottom {
    result.height() >= roomy or 2 * result.height() >= within.height() - only.height()
  }

  highest = clear_from(within.top, within.bottom, taken)
  others = taken.map(band => clear_from(max(within.top, band.bottom), within.bottom, taken))
  lowest = others.max_by(band => band.top) else return highest
  if lowest.height() >= roomy { return lowest }
  tallest = others.max_by(band => band.height()) else lowest
  if tallest.height() > highest.height() { tallest } else { highest }
}

// Goes down from `top` until something is in the way.
fn clear_from(top: Int, limit: Int, taken: [Band]) -> Band {
  in_the_way = taken.filter(band => band.bottom > top).map(band => band.top).min() else limit
  Band { top, bottom: max(top, min(limit, in_the_way)) }
}
