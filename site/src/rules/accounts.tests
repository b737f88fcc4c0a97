// Runs every kind of change at random, over several years, beside a plain tally of each vintage.
import json
import random
import ./backup { read_backup }
import ./bins
import ./fixtures
import ./offers { Offer, offers }
import ./outlook { outlooks }
import ./service
import ./steps {
  Step, book_parties, details_of, other_deeds, random_steps, service_deeds, take_step, vintage_for,
}
import ./stock { Count }
import ./wine { Details }

type Steps = List<Step> where it.size <= 30

// A few of these open more than one bottle.
const ladle = 330

// `ml` is all the wine that is still there, sealed or open. `drawn` has a total for each Fate.
data Tally { ml: Int = 0, drawn: [Int; 3] = [0; 3] }

fn Tally.draw(edit self, fate: Fate, ml: Int) {
  @ml -= ml
  @drawn[Int(fate)] += ml
}

// Whatever the steps remove, there are two wines, two bins and two parties for the next one.
fn restock(edit cellar: Cellar, edit tallies: Map<VintageId, Tally>, today: Date) {
  while cellar.bins.size < 2 { _ = bins.add(edit cellar, "Bin {cellar.last_id}", 20) }
  book_parties(edit cellar, today)
  while cellar.wines.size < 2 {
    _ = cellar.add_wine(Details { name: "Wine {cellar.last_id}", glass_price: 8 })
  }

  while tallies.size < 3 {
    id = cellar.add_vintage(cellar.wines[tallies.size % 2].id, details_of(tallies.size))
    bottles = Count(min(3, bins.room_in(cellar, cellar.bins[0])))
    service.deliver(edit cellar, today, id, cellar.bins[0].id, bottles)
    tallies[id] = Tally { ml: bottles * 750 }
  }
}

// Counts a step that wasn't refused. `before` is the book as the step found it.
fn count_step(edit tallies: Map<VintageId, Tally>, before: Cellar, step: Step) {
  (id, amount) = (vintage_for(before, step), step.amount)
  var tally = tallies.get(id) else panic("each vintage has a tally")
  match step.deed {
    :add_vintage => tallies[VintageId(before.last_id + 1)] = Tally {}
    :remove_vintage => return tallies.retain((other, _) => other != id)
    :remove_wine => return tallies.retain(
      (other, _) => before.wines[step.place].vintages.all(it => it.id != other)
    )
    :deliver => tally.ml += amount * 750
    :sell | :settle => tally.ml -= amount * 750
    :draw(fate) => tally.draw(fate, amount * ladle)
    :draw_from(fate) => tally.draw(fate, amount * 50)
    :recount => tally.ml += (amount - before.stock(id).in_bin(before.bins[step.place].id)) * 750
    :open | :move | :reserve | :release | :cancel | :keep | :give_back | :taste => {}
    :change_vintage | :remove_bin | :pick | :clear_pick | :wait => {}
  }

  tallies[id] = tally
}

fn tally_of(cellar: Cellar) -> Map<VintageId, Tally> {
  Map.of(cellar.wines.flat_map(wine => copy wine.vintages), vintage => {
    opened = vintage.stock.opened
    ml = vintage.stock.racks.values().sum() * 750 + opened.sum(it => it.left)
    drawn = [
      opened.sum(it => it.poured),
      opened.sum(it => it.cooked),
      opened.sum(it => it.discarded),
    ]
    (vintage.id, Tally { ml, drawn })
  })
}

test "whatever she does, the book keeps the tally and its backup can be restored" (
  steps: Steps,
  seed: u32,
) {
  set_time_limit(2m)
  var cellar = Cellar("Chez Nous"), tallies = Map<VintageId, Tally>(), today = fixtures.today
  var last_picked: VintageId? = none, rng = random.new(seed)
  for step in steps + random_steps(edit rng, 30, service_deeds + other_deeds) {
    restock(edit cellar, edit tallies, today)
    chosen = vintage_for(cellar, step)
    if step.deed == :pick { last_picked = chosen }
    if step.deed == :clear_pick and last_picked == chosen { last_picked = none }
    if step.deed == :wait { today = today.plus_days(step.amount * 61) else today }

    // The page drops a change that is refused.
    before = copy cellar
    var is_refused = false
    take_step(edit cellar, today, step, ladle: ladle) catch _ { is_refused = true }
    if is_refused { cellar = before } else { count_step(edit tallies, before, step) }
    expect tally_of(cellar) == tallies

    // Her pick stays for as long as it's in the book.
    expect cellar.coup_de_coeur == tallies.keys().first_where(id => last_picked == id)
    for offer in offers(outlooks(cellar, today), cellar.titles(), cellar.coup_de_coeur) {
      expect_served(cellar, today, offer)
    }
  }

  expect read_backup(json.encode(cellar)) == cellar
}

// Neither of Tonight's buttons is ever refused.
fn expect_served(cellar: Cellar, today: Date, offer: Offer) {
  id = offer.vintage.id
  var sold = copy cellar, poured = copy cellar
  if offer.has_bottle {
    bin = offer.vintage.stock.usual_bin() else panic("a listed vintage is in some bin")
    expect service.sell(edit sold, today, id, bin, 1) succeeds
  }

  if offer.has_glass {
    expect service.draw(edit poured, today, id, :poured, 120) succeeds
  }
}
