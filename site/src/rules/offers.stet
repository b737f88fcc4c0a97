// What the dining room can order tonight, with the bottle and the glass of a vintage side by side.
import time { Date }
import ./ids { WineId }
import ./wine { Details, Vintage, Wine }
import ./wine_list { bottle_line, can_pour, can_sell, glass_line }

pub data Offer {
  wine_id: WineId,
  wine: Details,
  vintage: Vintage,
  title: Text,
  has_bottle: Bool,
  has_glass: Bool,
}

// Tonight offers a bottle, a glass or both, and on the same terms as the printed list.
spec fn is_fit_to_offer(offer: Offer, today: Date) -> Bool {
  (offer.has_bottle or offer.has_glass)
    and (not offer.has_bottle or can_sell(offer.vintage, today))
    and (not offer.has_glass or can_pour(offer.vintage, today))
}

spec fn have_distinct_vintages(wines: [Wine]) -> Bool {
  every wine in wines {
    every a in wine.vintages {
      every b in wine.vintages { a.id != b.id or identical(a, b) }
    }
  }
}

pub fn offers(wines: [Wine], today: Date) -> List<Offer> {
  claim if have_distinct_vintages(wines) {
    every offer in result { is_fit_to_offer(offer, today) }
  }

  var found = List<Offer>()
  for wine in wines {
    invariant if have_distinct_vintages(wines) {
      every offer in found { is_fit_to_offer(offer, today) }
    }

    bottle = bottle_line(wine, today)?.vintage.id
    glass = glass_line(wine, today)?.vintage.id
    for vintage in wine.vintages {
      (has_bottle, has_glass) = (bottle == vintage.id, glass == vintage.id)
      if not (has_bottle or has_glass) { continue }
      title = wine.title_of(vintage)
      found.push(Offer {
        wine_id: wine.id,
        wine: wine.details,
        vintage,
        title,
        has_bottle,
        has_glass,
      })
    }
  }

  found.sorted_by(offer => Int(offer.wine.style))
}
