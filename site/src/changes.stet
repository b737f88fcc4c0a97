// Each change that a button makes with one press, and the message that announces it. The change
// itself is a function in rules/. Forms go through dialogs.submit instead.
import time { Date }
import ./book
import ./rules/bins
import ./rules/cellar { Bin, Cellar, Party }
import ./rules/holdings { Opened }
import ./rules/ids { PartyId, VintageId }
import ./rules/offers { Offer }
import ./rules/parties
import ./rules/refusal { Refusal }
import ./rules/service
import ./rules/wine { BottlesAMonth, Price, Wine }
import ./wording { bin_name, summary_of_draw }

// A button has no form to show a refusal in, so that gets a message too.
fn record(summary: Str, make_change: pure fn(edit Cellar, Date) fails Refusal) {
  book.change(summary, _ => false, make_change) catch refusal { book.show_refusal(refusal) }
}

pub fn sell_bottle(offer: Offer) {
  (id, bin) = (offer.vintage.id, offer.vintage.stock.usual_bin() else return)
  summary = "Sold a bottle of {offer.title}, from {bin_name(book.cellar, bin)}."
  record(summary, (cellar, today) => service.sell(edit cellar, today, id, bin, 1))
}

pub fn pour_glass(offer: Offer) {
  (id, ml) = (offer.vintage.id, offer.wine.glass_size)
  record("Poured a glass of {offer.title}.", (cellar, today) => {
    service.draw(edit cellar, today, id, :poured, ml)
  })
}

pub fn open_bottle(id: VintageId, title: Str) {
  record("Opened a bottle of {title}.", (cellar, today) => {
    service.open_bottle(edit cellar, today, id)
  })
}

pub fn taste(opened: Opened) {
  (id, position) = (opened.vintage, opened.position)
  record("The open {opened.title} is still good today.", (cellar, today) => {
    service.taste(edit cellar, today, id, position)
  })
}

pub fn discard_the_rest(opened: Opened) {
  (id, position, left) = (opened.vintage, opened.position, opened.bottle.left)
  record(summary_of_draw(:discarded, left, opened.title), (cellar, today) => {
    service.draw_from(edit cellar, today, id, position, :discarded, left)
  })
}

pub fn serve_first(id: VintageId, title: Str) {
  record("{title} is now on the list.", (cellar, _) => service.serve_first(edit cellar, id))
}

pub fn keep_for_the_kitchen(id: VintageId, title: Str) {
  record("Kept {title} for the kitchen.", (cellar, today) => {
    service.set_kept(edit cellar, today, id, true)
  })
}

pub fn give_back(id: VintageId, title: Str) {
  record("Gave {title} back to the dining room.", (cellar, today) => {
    service.set_kept(edit cellar, today, id, false)
  })
}

pub fn pick_coup_de_coeur(id: VintageId, title: Str) {
  record("{title} is now the coup de cœur.", (cellar, _) => {
    service.pick_coup_de_coeur(edit cellar, id)
  })
}

pub fn clear_coup_de_coeur(id: VintageId, title: Str) {
  record("{title} is no longer the coup de cœur.", (cellar, _) => {
    service.clear_coup_de_coeur(edit cellar, id)
  })
}

pub fn list_by_the_glass(wine: Wine, price: Price) {
  (id, title) = (wine.id, book.titles.of_wine(wine.details))
  record("{title} is now listed by the glass.", (cellar, _) => cellar.list_by_the_glass(id, price))
}

pub fn set_pace(wine: Wine, estimate: BottlesAMonth?) {
  (id, title) = (wine.id, book.titles.of_wine(wine.details))
  record("Changed the pace of {title}.", (cellar, _) => cellar.set_pace(id, estimate))
}

pub fn free_bottles(party: PartyId, id: VintageId, title: Str) {
  record("Freed the {title}.", (cellar, today) => parties.release(edit cellar, today, party, id))
}

pub fn cancel_party(party: Party) {
  id = party.id
  record("Canceled {party.name}, and freed its bottles.", (cellar, today) => {
    parties.cancel(edit cellar, today, id)
  })
}

pub fn remove_bin(bin: Bin) {
  id = bin.id
  record("Removed the bin {bin.name}.", (cellar, _) => bins.remove(edit cellar, id))
}
