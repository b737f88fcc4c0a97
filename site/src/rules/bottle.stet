// An opened bottle, and where each of its milliliters went.
import json { Json }
import time { Date }

pub type Ml = Int where it >= 0

// Bottles run from a 100 ml flask to a 30 liter Melchizedek.
pub type BottleSize = Int where 100 <= it <= 30_000, "A bottle holds from 100 to 30,000 ml."

pub type KeepDays = Int where 1 <= it <= 365, "Give from 1 to 365 days."

// These are the only ways for wine to leave an opened bottle.
pub type Fate = poured | cooked | discarded

// `tasted_on` is the last day on which she found it still good.
pub type Bottle {
  pub readonly opened_on: Date,
  pub readonly size: BottleSize,
  pub readonly poured: Ml = 0,
  pub readonly cooked: Ml = 0,
  pub readonly discarded: Ml = 0,
  pub readonly left: Ml,
  pub readonly tasted_on: Date? = none,
}
  claim @poured + @cooked + @discarded + @left == @size

pub Bottle is Json { omits_defaults = true }

pub fn Bottle.new(size: BottleSize, opened_on: Date) -> Bottle {
  Bottle { opened_on, size, left: size }
}

pub fn Bottle.amount(self, fate: Fate) -> Ml {
  match fate {
    :poured => @poured
    :cooked => @cooked
    :discarded => @discarded
  }
}

pub fn Bottle.is_tired(self, keeps: KeepDays, today: Date) -> Bool {
  time.days_between(@opened_on, today) > keeps and @tasted_on != today
}

pub fn Bottle.taste(edit self, today: Date) { @tasted_on = today }

// Draws as much of `wanted` as the bottle has, and returns how much that was.
pub fn Bottle.draw(edit self, fate: Fate, wanted: Ml) -> Ml {
  claim result == min(wanted, old @left) and @left == old @left - result
  claim every other: Fate {
    @amount(other) == old @amount(other) + (if other == fate { result } else { 0 })
  }

  claim @size == old @size and @opened_on == old @opened_on and @tasted_on == old @tasted_on

  drawn = min(wanted, @left)
  @left -= drawn
  match fate {
    :poured => @poured += drawn
    :cooked => @cooked += drawn
    :discarded => @discarded += drawn
  }

  drawn
}
