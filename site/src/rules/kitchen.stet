// The wine that the kitchen has, in the order to use it, and how long it will last.
import text_search
import time { Date }
import ./cellar { Cellar }
import ./ids { VintageId, WineId }
import ./stock { ml_for_guests, unreserved_ml }
import ./titles { Titles }
import ./wine { Style, Vintage, Wine, Year }

const days_looked_back = 28

// A share is the kitchen's wine of one vintage. `open_since` is the day on which the oldest of its
// open bottles was opened.
pub data Share {
  key id: VintageId,
  title: Text,
  wine_id: WineId,
  style: Style,
  ml: Int,
  open_since: Date?,
  best_through: Year,
}

// The kitchen has whatever neither a party nor the dining room does.
spec fn ml_for_kitchen(wine: Wine, vintage: Vintage, today: Date) -> Int {
  unreserved_ml(vintage.stock) - ml_for_guests(vintage.stock, wine.details.keeps_days, today)
}

spec fn is_share_of(share: Share, wine: Wine, vintage: Vintage, today: Date) -> Bool {
  share.id == vintage.id and share.ml == ml_for_kitchen(wine, vintage, today)
}

pub fn shares(wines: [Wine], titles: Titles, today: Date) -> List<Share> {
  claim every share in result {
    share.ml > 0 and any wine in wines {
      any it in wine.vintages { is_share_of(share, wine, it, today) }
    }
  }

  claim every wine in wines {
    every it in wine.vintages {
      ml_for_kitchen(wine, it, today) == 0
        or any share in result { is_share_of(share, wine, it, today) }
    }
  }

  wines
    .flat_map(wine => wine.vintages.filter_map(it => share_of(wine, it, titles, today)))
    .sorted_by(share => (urgency(share), text_search.fold(share.title)))
}

fn share_of(wine: Wine, vintage: Vintage, titles: Titles, today: Date) -> Share? {
  claim (result is none) == (ml_for_kitchen(wine, vintage, today) == 0)
  claim if result is some(share) { share.ml > 0 and is_share_of(share, wine, vintage, today) }

  (stock, keeps) = (vintage.stock, wine.details.keeps_days)
  ml = stock.kitchen_ml(keeps, today)
  if ml == 0 { return none }
  open = stock.opened.filter(it => it.left > 0 and (stock.is_kept or it.is_tired(keeps, today)))
  Share {
    id: vintage.id,
    title: titles.of_vintage(wine.details, vintage),
    wine_id: wine.id,
    style: wine.details.style,
    ml,
    open_since: open.map(bottle => bottle.opened_on).min(),
    best_through: vintage.window.through,
  }
}

// Open wine comes first, from the oldest, and then whatever fades soonest.
fn urgency(share: Share) -> (Int, Int) {
  if share.open_since is some(day) { (0, day.day_number()) } else { (1, share.best_through) }
}

// `days` is how long a style's wine will last, or none if none of that style was cooked lately.
pub data Supply { key style: Style, ml: Int, days: Int? }

pub fn supplies(cellar: Cellar, all_shares: [Share], today: Date) -> List<Supply> {
  first_day = today.plus_days(-days_looked_back) else today
  recent =
    cellar.journal.entries.filter(it => it.movement == :cooked and first_day <= it.day < today)
  styles = Map.of(
    cellar.wines.flat_map(wine => wine.vintages.map(it => (it.id, wine.details.style))),
    pair => pair,
  )
  Style.all.filter_map(style => {
    ml = all_shares.filter(share => share.style == style).sum(share => share.ml)
    if ml == 0 { return none }

    // All the wine of the style counts, whether or not it was the kitchen's.
    cooked = recent.filter(entry => styles.get(entry.vintage) == style).sum(entry => entry.ml)
    Supply { style, ml, days: if cooked > 0 { ml * days_looked_back / cooked } else { none } }
  })
}
