// What the dining room can order tonight, with the bottle and the glass of a vintage side by side.
import time { Date }
import ./advice { pushed_vintage }
import ./ids { VintageId, WineId }
import ./outlook { Outlook }
import ./titles { Titles }
import ./wine { Details, Vintage, Wine }
import ./wine_list { bottle_line, can_pour, can_sell, glass_line }

// A vintage that `is_pushed` has a glass even if the printed list doesn't offer one.
pub data Offer {
  wine_id: WineId,
  wine: Details,
  vintage: Vintage,
  title: Text,
  has_bottle: Bool,
  has_glass: Bool,
  is_pushed: Bool,
  is_picked: Bool,
}

// Tonight offers a bottle, a glass or both, and on the same terms as the printed list.
spec fn is_fit_to_offer(offer: Offer, today: Date) -> Bool {
  (offer.has_bottle or offer.has_glass)
    and (not offer.has_bottle or can_sell(offer.vintage, today))
    and (not offer.has_glass or can_pour(offer.wine, offer.vintage, today))
}

spec fn has_distinct_vintages(wine: Wine) -> Bool {
  every a in wine.vintages {
    every b in wine.vintages { a.id != b.id or identical(a, b) }
  }
}

// The coup de cœur comes first, and the others keep the order of their wines.
pub fn offers(outlooks: [Outlook], titles: Titles, pick: VintageId?) -> List<Offer> {
  claim is_permutation(result, outlooks.flat_map(outlook => offers_of(outlook, titles, pick)))
  claim every offer in result { not offer.is_picked or result[0].is_picked }
  claim result.count(offer => offer.is_picked)
    <= outlooks.sum(outlook => outlook.wine.vintages.count(it => pick == it.id))

  var rows = outlooks.flat_map(outlook => offers_of(outlook, titles, pick))
  rows.sort_by(offer => not offer.is_picked)
  rows
}

fn offers_of(outlook: Outlook, titles: Titles, pick: VintageId?) -> List<Offer> {
  claim if has_distinct_vintages(outlook.wine) {
    every offer in result { is_fit_to_offer(offer, outlook.today) }
  }

  // Whatever guests can order from the list, or she is told to push, has its button.
  claim if bottle_line(outlook.wine, outlook.today) is some(line) {
    any offer in result { offer.vintage.id == line.vintage.id and offer.has_bottle }
  }

  claim if glass_line(outlook.wine, outlook.today) is some(line) {
    any offer in result { offer.vintage.id == line.vintage.id and offer.has_glass }
  }

  claim if pushed_vintage(outlook) is some(id) {
    any offer in result { offer.vintage.id == id and offer.has_glass }
  }

  // So has her pick, though being picked gives it no glass.
  claim every vintage in outlook.wine.vintages {
    if pick == vintage.id and can_sell(vintage, outlook.today) {
      any offer in result { offer.is_picked and offer.has_bottle }
    }
  }

  claim every offer in result {
    offer.is_picked == (pick == offer.vintage.id)
      and (not offer.has_glass
        or glass_line(outlook.wine, outlook.today)?.vintage.id == offer.vintage.id
        or pushed_vintage(outlook) == offer.vintage.id)
  }

  claim result.count(offer => offer.is_picked) <= outlook.wine.vintages.count(it => pick == it.id)

  wine = outlook.wine
  bottle = bottle_line(wine, outlook.today)?.vintage.id
  glass = glass_line(wine, outlook.today)?.vintage.id
  pushed = pushed_vintage(outlook)
  featured = wine.vintages.first_where(it => pick == it.id and it.is_fit_to_list(outlook.today))?.id
  wine.vintages
    .filter(it => bottle == it.id or featured == it.id or glass == it.id or pushed == it.id)
    .map(it => Offer {
      wine_id: wine.id,
      wine: wine.details,
      vintage: it,
      title: titles.of_vintage(wine.details, it),
      has_bottle: bottle == it.id or featured == it.id,
      has_glass: glass == it.id or pushed == it.id,
      is_pushed: pushed == it.id,
      is_picked: pick == it.id,
    })
}
