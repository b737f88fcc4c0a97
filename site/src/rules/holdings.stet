// The cellar seen a vintage at a time, or an opened bottle at a time.
import time { Date }
import ./bottle { Bottle }
import ./cellar { Cellar }
import ./ids { VintageId, WineId }
import ./stock { Stock }
import ./titles { Titles }
import ./wine { Details, Vintage, Wine }

// A holding is a vintage, along with what a screen needs to know of its wine.
pub data Holding {
  key id: VintageId,
  title: Text,
  wine_id: WineId,
  wine: Details,
  vintage: Vintage,
}

pub fn Holding.new(wine: Wine, vintage: Vintage, titles: Titles) -> Holding {
  Holding {
    id: vintage.id,
    title: titles.of_vintage(wine.details, vintage),
    wine_id: wine.id,
    wine: wine.details,
    vintage,
  }
}

pub fn holdings(cellar: Cellar, titles: Titles, is_wanted: fn(Stock) -> Bool) -> List<Holding> {
  cellar.wines.flat_map(wine => {
    wine.vintages.filter(it => is_wanted(it.stock)).map(it => Holding(wine, it, titles))
  })
}

pub fn find_holding(cellar: Cellar, titles: Titles, id: VintageId) -> Holding? {
  wine = try cellar.wine_of(id)
  Holding(wine, try wine.vintage(id), titles)
}

// `position` is the bottle's place among those of its vintage that have been opened.
pub data Opened {
  vintage: VintageId,
  position: Int,
  title: Text,
  wine: Details,
  bottle: Bottle,
  is_kept: Bool,
}

// Returns the oldest first.
pub fn opened_bottles(
  cellar: Cellar,
  titles: Titles,
  is_wanted: fn(Bottle) -> Bool,
) -> List<Opened> {
  var found = List<Opened>()
  for wine in cellar.wines {
    for vintage in wine.vintages {
      title = titles.of_vintage(wine.details, vintage)
      is_kept = vintage.stock.is_kept
      for position, bottle in vintage.stock.opened {
        if not is_wanted(bottle) { continue }
        found.push(Opened {
          vintage: vintage.id,
          position,
          title,
          wine: wine.details,
          bottle,
          is_kept,
        })
      }
    }
  }

  found.sort_by(opened => opened.bottle.opened_on)
  found
}

pub fn Opened.id(self) -> Text { "{Int(@vintage)}/{@position}" }

pub fn Opened.is_tired(self, today: Date) -> Bool { @bottle.is_tired(@wine.keeps_days, today) }
