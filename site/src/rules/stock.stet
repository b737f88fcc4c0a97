// The bottles of one vintage, from their delivery until they are sold, lost or emptied.
import json { Json }
import time { Date }
import ./bottle { Bottle, BottleSize, Fate, Ml }
import ./ids { BinId, PartyId }
import ./refusal { Refusal }

pub type Count = Int where it >= 0

// `racks` has the sealed bottles in each bin, and `holds` says how many of them each party has
// reserved. An opened bottle stays in `opened` for good, even once it is empty.
pub type Stock {
  pub readonly size: BottleSize,
  pub readonly racks: Map<BinId, Count> = Map(),
  pub readonly holds: Map<PartyId, Count> = Map(),
  pub readonly opened: List<Bottle> = [],
  pub readonly received: Count = 0,
  pub readonly sold: Count = 0,
  pub readonly lost: Count = 0,
}
  // Every bottle that came in is still sealed, or was sold, lost or opened.
  claim @received == @racks.values().sum() + @sold + @lost + @opened.size
  // No party is promised a bottle that isn't there.
  claim @holds.values().sum() <= @racks.values().sum()
  claim every bottle in @opened { bottle.size == @size }

pub Stock is Json

pub fn Stock.new(size: BottleSize) -> Stock { Stock { size } }

pub fn Stock.sealed(self) -> Int { @racks.values().sum() }
pub fn Stock.reserved(self) -> Int { @holds.values().sum() }
pub fn Stock.free(self) -> Int { @sealed() - @reserved() }
pub fn Stock.in_bin(self, bin: BinId) -> Count { @racks.get(bin) else 0 }
pub fn Stock.held_for(self, party: PartyId) -> Count { @holds.get(party) else 0 }

pub fn Stock.total(self, fate: Fate) -> Int { @opened.sum(bottle => bottle.amount(fate)) }
pub fn Stock.open_ml(self) -> Int { @opened.sum(bottle => bottle.left) }

pub fn Stock.is_gone(self) -> Bool { @sealed() == 0 and @open_ml() == 0 }

// This is all the wine that can be served without touching a party's bottles.
pub fn Stock.free_ml(self) -> Int { @free() * @size + @open_ml() }

pub fn Stock.receive(edit self, bin: BinId, bottles: Count) {
  claim @in_bin(bin) == old @in_bin(bin) + bottles and @sealed() == old @sealed() + bottles

  @racks[bin] = @in_bin(bin) + bottles
  @received += bottles
}

fn Stock.check_can_take(self, bin: BinId, bottles: Count) {
  if bottles > @free() { fail Refusal.too_few_free(@free(), @reserved()) }
  if bottles > @in_bin(bin) { fail Refusal.too_few_in_bin(@in_bin(bin)) }
}

pub fn Stock.sell(edit self, bin: BinId, bottles: Count) {
  claim succeeds == (bottles <= old @free() and bottles <= old @in_bin(bin))
  claim if fails { identical(self, old self) } else { @sold == old @sold + bottles }
  claim identical(@holds, old @holds)

  @check_can_take(bin, bottles)
  @racks[bin] = @in_bin(bin) - bottles
  @sold += bottles
}

pub fn Stock.write_off(edit self, bin: BinId, bottles: Count) {
  claim identical(@holds, old @holds)

  @check_can_take(bin, bottles)
  @racks[bin] = @in_bin(bin) - bottles
  @lost += bottles
}

pub fn Stock.move(edit self, from: BinId, to: BinId, bottles: Count) {
  claim @sealed() == old @sealed()

  if bottles > @in_bin(from) { fail Refusal.too_few_in_bin(@in_bin(from)) }
  @racks[from] = @in_bin(from) - bottles
  @racks.get_or_insert(to, 0) += bottles
}

pub fn Stock.reserve(edit self, party: PartyId, bottles: Count) {
  claim succeeds == (bottles <= old @free())
  claim if succeeds { @held_for(party) == old @held_for(party) + bottles }

  if bottles > @free() { fail Refusal.too_few_free(@free(), @reserved()) }
  @holds[party] = @held_for(party) + bottles
}

pub fn Stock.release(edit self, party: PartyId) {
  claim @free() == old @free() + old @held_for(party)

  _ = @holds.swap_remove(party)
}

// Unless she says otherwise, a bottle comes from the bin that has the fewest, to clear it soonest.
pub fn Stock.usual_bin(self) -> BinId? {
  @racks.keys().filter(bin => @in_bin(bin) > 0).min_by(bin => @in_bin(bin))
}

pub fn Stock.open(edit self, bin: BinId, today: Date) {
  claim identical(@holds, old @holds)

  @check_can_take(bin, 1)
  @racks[bin] = @in_bin(bin) - 1
  @opened.push(Bottle(@size, today))
}

// `position` is the bottle's place in `opened`.
pub fn Stock.draw_from(edit self, position: Int, fate: Fate, ml: Ml) {
  claim if fails { identical(self, old self) }
  claim if succeeds {
    @total(fate) == old @total(fate) + ml and @open_ml() == old @open_ml() - ml
  }

  left = @opened.get(position)?.left else fail Refusal.missing
  if ml > left { fail Refusal.too_little_in_bottle(left) }
  _ = @opened[position].draw(fate, ml)
}

// Empties the open bottles first, from the oldest, and opens others only as they are needed.
pub fn Stock.draw(edit self, fate: Fate, ml: Ml, today: Date) {
  claim if succeeds { total_of(@opened, fate) == total_of(old @opened, fate) + ml }
  claim identical(@holds, old @holds)

  if ml > @free_ml() { fail Refusal.too_little_wine(@free_ml()) }
  while @open_ml() < ml {
    invariant total_of(@opened, fate) == total_of(old @opened, fate)

    @open(@usual_bin() else panic("a free bottle is in some bin"), today)
  }

  drain(edit @opened, fate, ml)
}

fn drain(edit bottles: List<Bottle>, fate: Fate, ml: Ml) {
  proved require ml <= left_in(bottles)
  claim total_of(bottles, fate) == total_of(old bottles, fate) + ml
  claim bottles.size == old bottles.size
  claim every i in 0..bottles.size { bottles[i].size == (old bottles)[i].size }

  var wanted = ml
  for at in 0..bottles.size {
    invariant total_of(bottles, fate) + wanted == total_of(old bottles, fate) + ml
    invariant wanted <= left_in(bottles[at..])

    wanted -= bottles[at].draw(fate, wanted)
  }
}

spec fn total_of(bottles: [Bottle], fate: Fate) -> Int {
  bottles.sum(bottle => bottle.amount(fate))
}

spec fn left_in(bottles: [Bottle]) -> Int { bottles.sum(bottle => bottle.left) }
