// What a change to the book has to keep, so that every opened bottle stays accounted for.
import time { Date }
import ./cellar { Cellar }
import ./refusal { Refusal }
import ./stock { carries_on }

// The claim is proved afresh for each change that is passed in, so it covers one that's added
// later.
pub fn apply(edit cellar: Cellar, today: Date, change: pure fn(edit Cellar, Date) fails Refusal) {
  claim carries_on_accounts(old cellar, cellar)

  change(edit cellar, today)
}

// Each vintage is still in the book, with each bottle that was opened and all that it recorded.
pub spec fn carries_on_accounts(before: Cellar, after: Cellar) -> Bool {
  before.wines.size <= after.wines.size and every at, wine in before.wines {
    every was in wine.vintages {
      any now in after.wines[at].vintages {
        now.id == was.id and carries_on(was.stock.opened, now.stock.opened)
      }
    }
  }
}
