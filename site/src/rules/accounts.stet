// What a change to the book has to keep, so that every opened bottle stays accounted for.
import time { Date }
import ./bottle { Fate }
import ./cellar { Cellar }
import ./ids { VintageId }
import ./refusal { Refusal }
import ./stock { carries_on, has_same_counts, is_drawn, opens_no_more_than_needed, spares_tired }
import ./wine { Vintage }

// The claim is proved afresh for each change that is passed in, so it covers one that's added
// later.
pub fn apply(edit cellar: Cellar, today: Date, change: pure fn(edit Cellar, Date) fails Refusal) {
  claim carries_on_accounts(old cellar, cellar)

  change(edit cellar, today)
}

// Each vintage is still in the book, with its sales, each bottle that was opened and all that it
// recorded.
pub spec fn carries_on_accounts(before: Cellar, after: Cellar) -> Bool {
  before.wines.size <= after.wines.size and every at, wine in before.wines {
    every was in wine.vintages {
      any now in after.wines[at].vintages {
        now.id == was.id
          and now.stock.sold >= was.stock.sold
          and carries_on(was.stock.opened, now.stock.opened)
      }
    }
  }
}

// A bottle that a party drank counts as sold.
pub spec fn has_accounts(vintage: Vintage) -> Bool {
  vintage.stock.sold > 0 or vintage.stock.opened.size > 0
}

// Each vintage with a sale or an opened bottle is in the book just as it was, and a line has left
// the daybook only if it was about a vintage that had neither.
pub spec fn keeps_what_was_served(before: Cellar, after: Cellar) -> Bool {
  vintages_stay = every wine in before.wines {
    every was in wine.vintages {
      not has_accounts(was)
        or any now in after.wines { now.id == wine.id and now.vintages.has(was) }
    }
  }

  vintages_stay and every entry in before.journal.entries {
    after.journal.entries.has(entry) or any wine in before.wines {
      any was in wine.vintages { was.id == entry.vintage and not has_accounts(was) }
    }
  }
}

// Each vintage has just the opened bottles that it had, to the milliliter, and has lost no sale.
pub spec fn keeps_opened(before: Cellar, after: Cellar) -> Bool {
  keeps_others_opened(before, after, none)
}

pub spec fn keeps_others_opened(before: Cellar, after: Cellar, apart_from: VintageId?) -> Bool {
  before.wines.size <= after.wines.size and every at, wine in before.wines {
    every was in wine.vintages {
      apart_from == was.id or any now in after.wines[at].vintages {
        now.id == was.id
          and now.stock.opened == was.stock.opened
          and now.stock.sold >= was.stock.sold
      }
    }
  }
}

// The vintage's total for `fate` has grown by `ml`, and its other two are as they were.
pub spec fn has_drawn(before: Cellar, after: Cellar, id: VintageId, fate: Fate, ml: Int) -> Bool {
  before.vintage(id) is some(was)
    and after.vintage(id) is some(now)
    and is_drawn(was.stock.opened, now.stock.opened, fate, ml)
}

pub spec fn opens_only_what_is_needed(
  before: Cellar,
  after: Cellar,
  id: VintageId,
  fate: Fate,
  today: Date,
) -> Bool {
  if before.wine_of(id) is some(wine)
      and wine.vintage(id) is some(was)
      and after.vintage(id) is some(now) {
    opens_no_more_than_needed(was.stock, now.stock, fate, wine.details.keeps_days, today)
  }
}

// No bottle of the vintage has been touched that was tired by its own wine's days.
pub spec fn spares_its_tired(before: Cellar, after: Cellar, id: VintageId, today: Date) -> Bool {
  if before.wine_of(id) is some(wine)
      and wine.vintage(id) is some(was)
      and after.vintage(id) is some(now) {
    spares_tired(was.stock.opened, now.stock.opened, wine.details.keeps_days, today)
  }
}

// No vintage's bottles, milliliters or reservations have changed, and nor has the daybook.
pub spec fn changes_no_count(before: Cellar, after: Cellar) -> Bool {
  after.journal.entries == before.journal.entries
    and after.wines.size == before.wines.size
    and every at, wine in before.wines {
      vintages = after.wines[at].vintages
      vintages.size == wine.vintages.size and every place, was in wine.vintages {
        vintages[place].id == was.id and has_same_counts(was.stock, vintages[place].stock)
      }
    }
}

// All else is as it was, including each count, reservation and turn.
pub spec fn changes_only_the_pick(before: Cellar, after: Cellar) -> Bool {
  identical(after, Cellar { ..before, coup_de_coeur: after.coup_de_coeur })
}
