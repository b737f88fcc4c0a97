// What the dining room can order tonight, with the bottle and the glass of a vintage side by side.
import time { Date }
import ./ids { WineId }
import ./wine { Details, Vintage, Wine }
import ./wine_list { bottle_line, glass_line }

pub data Offer {
  wine_id: WineId,
  wine: Details,
  vintage: Vintage,
  title: Text,
  has_bottle: Bool,
  has_glass: Bool,
}

pub fn offers(wines: [Wine], today: Date) -> List<Offer> {
  var found = List<Offer>()
  for wine in wines {
    bottle = bottle_line(wine, today)?.vintage.id
    glass = glass_line(wine, today)?.vintage.id
    for vintage in wine.vintages {
      (has_bottle, has_glass) = (bottle == vintage.id, glass == vintage.id)
      if not (has_bottle or has_glass) { continue }
      title = wine.title_of(vintage)
      found.push(Offer {
        wine_id: wine.id,
        wine: wine.details,
        vintage,
        title,
        has_bottle,
        has_glass,
      })
    }
  }

  found.sorted_by(offer => Int(offer.wine.style))
}
