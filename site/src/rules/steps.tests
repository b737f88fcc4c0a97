// The kinds of change to the book, for the tests that make them at random. What each change should
// do is left to those tests' own models.
import random
import time { Date }
import ./bins
import ./bottle { Fate }
import ./cellar { Cellar, VintageDetails }
import ./ids { VintageId }
import ./parties
import ./service
import ./stock { Count }
import ./wine { DrinkingWindow, Year }

pub type Deed =
  | deliver
  | sell
  | open
  | draw(Fate)
  | draw_from(Fate)
  | move
  | recount
  | reserve
  | release
  | settle
  | cancel
  | keep
  | give_back
  | taste
  | add_vintage
  | change_vintage
  | remove_vintage
  | remove_wine
  | remove_bin
  | pick
  | clear_pick
  | wait

// A run of service has only the first of these two lists, which leaves the register as it is.
pub const service_deeds: List<Deed> = [
  :deliver, :sell, :open, :draw(:poured), :draw(:cooked), :draw(:discarded), :draw_from(:poured),
  :draw_from(:cooked), :draw_from(:discarded), :move, :recount, :reserve, :release, :settle,
  :cancel, :keep, :give_back, :taste,
]

pub const other_deeds: List<Deed> = [
  :add_vintage, :change_vintage, :remove_vintage, :remove_wine, :remove_bin, :pick, :clear_pick,
  :wait,
]

pub type Which = Int where 0 <= it <= 1
pub type Few = Int where 0 <= it <= 7

// `place` chooses the bin, the party, the wine or the opened bottle.
pub data Step { deed: Deed, vintage: Few, place: Which, amount: Few }
pub type ServiceStep = Step where service_deeds.has(it.deed)

// Generated lists of steps are mostly short, so the tests add these.
pub fn random_steps(edit rng: random.Rng, count: Size, deeds: [Deed]) -> List<Step> {
  List.filled_by(count, _ => Step {
    deed: deeds[rng.below(deeds.size)],
    vintage: rng.below(8),
    place: rng.below(2),
    amount: rng.below(8),
  })
}

pub fn vintage_for(cellar: Cellar, step: Step) -> VintageId {
  ids = cellar.wines.flat_map(wine => wine.vintages.map(vintage => vintage.id))
  ids[step.vintage % ids.size]
}

pub fn details_of(amount: Few) -> VintageDetails {
  from = Year(2025 + amount)
  VintageDetails { year: none, window: DrinkingWindow { from, through: from + 2 }, price: 40 }
}

// A step needs two parties to choose from, and the one before may have ended one.
pub fn book_parties(edit cellar: Cellar, today: Date) {
  while cellar.parties.size < 2 { _ = parties.add(edit cellar, "A party", today) }
}

// A draw takes `ladle` milliliters for each of the step's amount, and one from a bottle takes 50.
pub fn take_step(edit cellar: Cellar, today: Date, step: Step, ladle: Int = 130) {
  (id, place, amount) = (vintage_for(cellar, step), step.place, step.amount)
  (bin, other_bin) = (cellar.bins[place].id, cellar.bins[1 - place].id)
  party = cellar.parties[place].id
  match step.deed {
    :deliver => service.deliver(edit cellar, today, id, bin, amount)
    :sell => service.sell(edit cellar, today, id, bin, amount)
    :open => service.open_bottle(edit cellar, today, id)
    :draw(fate) => service.draw(edit cellar, today, id, fate, amount * ladle)
    :draw_from(fate) => service.draw_from(edit cellar, today, id, place, fate, amount * 50)
    :move => service.move(edit cellar, id, bin, other_bin, amount)
    :recount => service.recount(edit cellar, today, id, bin, amount)
    :reserve => parties.reserve(edit cellar, today, party, id, amount)
    :release => parties.release(edit cellar, today, party, id)
    :settle => parties.settle(edit cellar, today, party, Map.of([id], it => (it, Count(amount))))
    :cancel => parties.cancel(edit cellar, today, party)
    :keep => service.set_kept(edit cellar, today, id, true)
    :give_back => service.set_kept(edit cellar, today, id, false)
    :taste => service.taste(edit cellar, today, id, place)
    :add_vintage => _ = cellar.add_vintage(cellar.wines[place].id, details_of(amount))
    :change_vintage => cellar.change_vintage(id, details_of(amount))
    :remove_vintage => cellar.remove_vintage(id)
    :remove_wine => cellar.remove_wine(cellar.wines[place].id)
    :remove_bin => bins.remove(edit cellar, bin)
    :pick => service.pick_coup_de_coeur(edit cellar, id)
    :clear_pick => service.clear_coup_de_coeur(edit cellar, id)
    :wait => {}
  }
}
