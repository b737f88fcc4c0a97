// Runs every kind of change at random, over several years, beside a plain tally of each vintage.
import json
import ./backup { read_backup }
import ./bins
import ./cellar { VintageDetails }
import ./fixtures
import ./offers { Offer, offers }
import ./outlook { outlooks }
import ./parties
import ./service
import ./stock { Count }
import ./wine { Details, DrinkingWindow, Year }

type Few = Int where 0 <= it <= 5

type Deed =
  | add_vintage
  | change_vintage
  | remove_vintage
  | remove_wine
  | remove_bin
  | deliver
  | sell
  | open
  | draw(Fate)
  | move
  | recount
  | reserve
  | settle
  | cancel
  | keep(Bool)
  | taste
  | pick
  | clear_pick
  | wait

data Step { deed: Deed, vintage: Few, is_second_place: Bool, amount: Few }
type Steps = List<Step> where it.size <= 30

// `ml` is all the wine that is still there, sealed or open. `drawn` has a total for each Fate.
data Tally { ml: Int = 0, drawn: [Int; 3] = [0; 3] }

fn details_of(amount: Few) -> VintageDetails {
  from = Year(2025 + amount)
  VintageDetails { year: none, window: DrinkingWindow { from, through: from + 2 }, price: 40 }
}

// Whatever the steps remove, there are two wines, two bins and two parties for the next one.
fn restock(edit cellar: Cellar, edit tallies: Map<VintageId, Tally>, today: Date) {
  while cellar.bins.size < 2 { _ = bins.add(edit cellar, "Bin {cellar.last_id}", 20) }
  while cellar.parties.size < 2 { _ = parties.add(edit cellar, "A party", today) }
  while cellar.wines.size < 2 {
    _ = cellar.add_wine(Details { name: "Wine {cellar.last_id}", glass_price: 8 })
  }

  while tallies.size < 3 {
    id = cellar.add_vintage(cellar.wines[tallies.size % 2].id, details_of(tallies.size))
    bottles = Count(min(3, bins.room_in(cellar, cellar.bins[0])))
    service.deliver(edit cellar, today, id, cellar.bins[0].id, bottles)
    tallies[id] = Tally { ml: bottles * 750 }
  }
}

fn take_step(edit cellar: Cellar, edit tallies: Map<VintageId, Tally>, today: Date, step: Step) {
  id = tallies.keys()[step.vintage % tallies.size]
  (place, amount) = (Int(step.is_second_place), step.amount)
  (bin, other_bin) = (cellar.bins[place].id, cellar.bins[1 - place].id)
  (wine, party) = (copy cellar.wines[place], cellar.parties[place].id)
  var tally = tallies.get(id) else panic("the id is one of the keys")
  match step.deed {
    :add_vintage => tallies[cellar.add_vintage(wine.id, details_of(amount))] = Tally {}
    :change_vintage => cellar.change_vintage(id, details_of(amount))
    :remove_vintage => {
      cellar.remove_vintage(id)
      return tallies.retain((other, _) => other != id)
    }
    :remove_wine => {
      cellar.remove_wine(wine.id)
      return tallies.retain((other, _) => wine.vintages.all(it => it.id != other))
    }
    :remove_bin => bins.remove(edit cellar, bin)
    :deliver => {
      service.deliver(edit cellar, today, id, bin, amount)
      tally.ml += amount * 750
    }
    :sell => {
      service.sell(edit cellar, today, id, bin, amount)
      tally.ml -= amount * 750
    }
    :open => service.open_bottle(edit cellar, today, id)
    :draw(fate) => {
      service.draw(edit cellar, today, id, fate, amount * 330)
      tally.ml -= amount * 330
      tally.drawn[Int(fate)] += amount * 330
    }
    :move => service.move(edit cellar, id, bin, other_bin, amount)
    :recount => {
      tally.ml += (amount - cellar.stock(id).in_bin(bin)) * 750
      service.recount(edit cellar, today, id, bin, amount)
    }
    :reserve => parties.reserve(edit cellar, today, party, id, amount)
    :settle => {
      parties.settle(edit cellar, today, party, Map.of([id], it => (it, Count(amount))))
      tally.ml -= amount * 750
    }
    :cancel => parties.cancel(edit cellar, today, party)
    :keep(is_kept) => service.set_kept(edit cellar, today, id, is_kept)
    :taste => service.taste(edit cellar, today, id, place)
    :pick => service.pick_coup_de_coeur(edit cellar, id)
    :clear_pick => service.clear_coup_de_coeur(edit cellar, id)
    :wait => {}
  }

  tallies[id] = tally
}

fn tally_of(cellar: Cellar) -> Map<VintageId, Tally> {
  Map.of(cellar.wines.flat_map(wine => copy wine.vintages), vintage => {
    opened = vintage.stock.opened
    ml = vintage.stock.racks.values().sum() * 750 + opened.sum(it => it.left)
    drawn = [
      opened.sum(it => it.poured),
      opened.sum(it => it.cooked),
      opened.sum(it => it.discarded),
    ]
    (vintage.id, Tally { ml, drawn })
  })
}

test "whatever she does, the book keeps the tally and its backup can be restored" (steps: Steps) {
  set_time_limit(2m)
  var cellar = Cellar("Chez Nous"), tallies = Map<VintageId, Tally>(), today = fixtures.today
  var last_picked: VintageId? = none
  for step in steps {
    restock(edit cellar, edit tallies, today)
    chosen = tallies.keys()[step.vintage % tallies.size]
    if step.deed == :pick { last_picked = chosen }
    if step.deed == :clear_pick and last_picked == chosen { last_picked = none }
    if step.deed == :wait { today = today.plus_days(step.amount * 61) else today }

    // The page drops a change that is refused.
    before = copy cellar
    take_step(edit cellar, edit tallies, today, step) catch _ { cellar = before }
    expect tally_of(cellar) == tallies

    // Her pick stays for as long as it's in the book.
    expect cellar.coup_de_coeur == tallies.keys().first_where(id => last_picked == id)
    for offer in offers(outlooks(cellar, today), cellar.titles(), cellar.coup_de_coeur) {
      expect_served(cellar, today, offer)
    }
  }

  expect read_backup(json.encode(cellar)) == cellar
}

// Neither of Tonight's buttons is ever refused.
fn expect_served(cellar: Cellar, today: Date, offer: Offer) {
  id = offer.vintage.id
  var sold = copy cellar, poured = copy cellar
  if offer.has_bottle {
    bin = offer.vintage.stock.usual_bin() else panic("a listed vintage is in some bin")
    expect service.sell(edit sold, today, id, bin, 1) succeeds
  }

  if offer.has_glass {
    expect service.draw(edit poured, today, id, :poured, 120) succeeds
  }
}
