// What a change to the book has to keep, so that every opened bottle stays accounted for.
import time { Date }
import ./bottle { Fate }
import ./cellar { Cellar }
import ./ids { VintageId }
import ./refusal { Refusal }
import ./stock { carries_on, is_drawn }

// The claim is proved afresh for each change that is passed in, so it covers one that's added
// later.
pub fn apply(edit cellar: Cellar, today: Date, change: pure fn(edit Cellar, Date) fails Refusal) {
  claim carries_on_accounts(old cellar, cellar)

  change(edit cellar, today)
}

// Each vintage is still in the book, with each bottle that was opened and all that it recorded.
pub spec fn carries_on_accounts(before: Cellar, after: Cellar) -> Bool {
  before.wines.size <= after.wines.size and every at, wine in before.wines {
    every was in wine.vintages {
      any now in after.wines[at].vintages {
        now.id == was.id and carries_on(was.stock.opened, now.stock.opened)
      }
    }
  }
}

// Each vintage has just the opened bottles that it had, to the milliliter.
pub spec fn keeps_opened(before: Cellar, after: Cellar) -> Bool {
  keeps_others_opened(before, after, none)
}

pub spec fn keeps_others_opened(before: Cellar, after: Cellar, apart_from: VintageId?) -> Bool {
  before.wines.size <= after.wines.size and every at, wine in before.wines {
    every was in wine.vintages {
      apart_from == was.id or any now in after.wines[at].vintages {
        now.id == was.id and now.stock.opened == was.stock.opened
      }
    }
  }
}

// The vintage's total for `fate` has grown by `ml`, and its other two are as they were.
pub spec fn has_drawn(before: Cellar, after: Cellar, id: VintageId, fate: Fate, ml: Int) -> Bool {
  before.vintage(id) is some(was)
    and after.vintage(id) is some(now)
    and is_drawn(was.stock.opened, now.stock.opened, fate, ml)
}

// If a bottle of the vintage has been opened, less than a bottle of it is left open.
pub spec fn opens_only_what_is_needed(before: Cellar, after: Cellar, id: VintageId) -> Bool {
  if before.vintage(id) is some(was) and after.vintage(id) is some(now) {
    now.stock.opened.size == was.stock.opened.size
      or now.stock.opened.sum(bottle => bottle.left) < now.stock.size
  }
}
