// The bottles of one vintage, from their delivery until they are sold, lost or emptied.
import json { Json }
import time { Date }
import ./bottle { Bottle, BottleSize, Fate, KeepDays, Ml }
import ./ids { BinId, PartyId }
import ./refusal { Refusal }

pub type Count = Int where it >= 0

// `racks` has the sealed bottles in each bin, and `holds` says how many of them each party has
// reserved. An opened bottle stays in `opened` for good, even once it is empty. While `is_kept`,
// all the unreserved wine is the kitchen's.
pub type Stock {
  pub readonly size: BottleSize,
  pub readonly racks: Map<BinId, Count> = Map(),
  pub readonly holds: Map<PartyId, Count> = Map(),
  pub readonly opened: List<Bottle> = [],
  pub readonly received: Count = 0,
  pub readonly sold: Count = 0,
  pub readonly lost: Count = 0,
  pub readonly is_kept: Bool = false,
}
  // Every bottle that came in is still sealed, or was sold, lost or opened.
  claim @received == @racks.values().sum() + @sold + @lost + @opened.size
  // No party is promised a bottle that isn't there.
  claim @holds.values().sum() <= @racks.values().sum()
  claim every bottle in @opened { bottle.size == @size }
  // No opened bottle is forgotten, and what was recorded of one is never taken back.
  claim every method { carries_on(old @opened, @opened) and @size == old @size }
  // Nor is a sale.
  claim every method { @sold >= old @sold }
  // Only opening a bottle, drawing wine and tasting it write in that record.
  claim every method except [open, draw, draw_from, taste] { @opened == old @opened }
  // A party's bottles stay its own until they are freed.
  claim every method except [reserve, release, settle] { identical(@holds, old @holds) }
  // Only she keeps a vintage or gives it back.
  claim every method except [set_kept] { @is_kept == old @is_kept }
  // While it's kept, none of it is poured or reserved, and only a party's bottles are sold.
  claim every method {
    if old @is_kept {
      total_of(@opened, :poured) == total_of(old @opened, :poured)
        and @sold - old @sold <= old @holds.values().sum() - @holds.values().sum()
    }
  }

pub Stock is Json

pub fn Stock.new(size: BottleSize) -> Stock { Stock { size } }

pub fn Stock.sealed(self) -> Int { @racks.values().sum() }
pub fn Stock.reserved(self) -> Int { @holds.values().sum() }
pub fn Stock.free(self) -> Int { @sealed() - @reserved() }
pub fn Stock.in_bin(self, bin: BinId) -> Count { @racks.get(bin) else 0 }
pub fn Stock.held_for(self, party: PartyId) -> Count { @holds.get(party) else 0 }

pub fn Stock.total(self, fate: Fate) -> Int {
  claim result == total_of(@opened, fate)

  @opened.sum(bottle => bottle.amount(fate))
}

pub fn Stock.open_ml(self) -> Int { @opened.sum(bottle => bottle.left) }

pub fn Stock.is_gone(self) -> Bool { @sealed() == 0 and @open_ml() == 0 }

// Whether it has never had a bottle.
pub fn Stock.is_awaited(self) -> Bool { @received == 0 }

// Whether it has had bottles, and they are all gone.
pub fn Stock.is_finished(self) -> Bool { not @is_awaited() and @is_gone() }

// Whether any bottle has been sold, drunk at a party or opened.
pub fn Stock.was_served(self) -> Bool { @sold > 0 or not @opened.is_empty() }

// This is all the wine that can be served without touching a party's bottles.
pub fn Stock.free_ml(self) -> Int { @free() * @size + @open_ml() }

// Most bottles are long empty, and their days aren't worked out.
pub fn Stock.tired_ml(self, keeps: KeepDays, today: Date) -> Int {
  @opened.sum(bottle => if bottle.left > 0 and bottle.is_tired(keeps, today) {
    bottle.left
  } else {
    0
  })
}

// The dining room has the unreserved wine that isn't the kitchen's.
pub fn Stock.dining_bottles(self) -> Int {
  if @is_kept { 0 } else { @free() }
}

pub fn Stock.dining_open_ml(self, keeps: KeepDays, today: Date) -> Int {
  if @is_kept { 0 } else { @open_ml() - @tired_ml(keeps, today) }
}

pub fn Stock.dining_ml(self, keeps: KeepDays, today: Date) -> Int {
  claim result == ml_for_guests(self, keeps, today)

  @dining_bottles() * @size + @dining_open_ml(keeps, today)
}

// The kitchen has a kept vintage's unreserved wine, and any other's tired bottles.
pub fn Stock.kitchen_open_ml(self, keeps: KeepDays, today: Date) -> Int {
  if @is_kept { @open_ml() } else { @tired_ml(keeps, today) }
}

pub fn Stock.kitchen_ml(self, keeps: KeepDays, today: Date) -> Int {
  if @is_kept { @free_ml() } else { @tired_ml(keeps, today) }
}

pub fn Stock.set_kept(edit self, is_kept: Bool) {
  claim identical(self, Stock { ..old self, is_kept })

  @is_kept = is_kept
}

fn Stock.check_not_kept(self) {
  if @is_kept { fail Refusal.kept }
}

pub fn Stock.receive(edit self, bin: BinId, bottles: Count) {
  claim @in_bin(bin) == old @in_bin(bin) + bottles and @sealed() == old @sealed() + bottles

  @racks[bin] = @in_bin(bin) + bottles
  @received += bottles
}

fn Stock.check_can_take(self, bin: BinId, bottles: Count) {
  if bottles > @free() { fail Refusal.too_few_free(@free(), @reserved()) }
  if bottles > @in_bin(bin) { fail Refusal.too_few_in_bin(@in_bin(bin)) }
}

pub fn Stock.sell(edit self, bin: BinId, bottles: Count) {
  claim succeeds == (not old @is_kept and bottles <= old @free() and bottles <= old @in_bin(bin))
  claim if fails { identical(self, old self) } else { @sold == old @sold + bottles }

  @check_not_kept()
  @check_can_take(bin, bottles)
  @racks[bin] = @in_bin(bin) - bottles
  @sold += bottles
}

pub fn Stock.write_off(edit self, bin: BinId, bottles: Count) {
  claim succeeds == (bottles <= old @free() and bottles <= old @in_bin(bin))
  claim if fails { identical(self, old self) } else { @lost == old @lost + bottles }

  @check_can_take(bin, bottles)
  @racks[bin] = @in_bin(bin) - bottles
  @lost += bottles
}

pub fn Stock.move(edit self, from: BinId, to: BinId, bottles: Count) {
  claim @sealed() == old @sealed()

  if bottles > @in_bin(from) { fail Refusal.too_few_in_bin(@in_bin(from)) }
  @racks[from] = @in_bin(from) - bottles
  @racks.get_or_insert(to, 0) += bottles
}

pub fn Stock.reserve(edit self, party: PartyId, bottles: Count) {
  claim succeeds == (not old @is_kept and bottles <= old @free())
  claim if succeeds { @held_for(party) == old @held_for(party) + bottles }
  claim keeps_other_holds(old self, self, party)

  @check_not_kept()
  if bottles > @free() { fail Refusal.too_few_free(@free(), @reserved()) }
  @holds[party] = @held_for(party) + bottles
}

pub fn Stock.release(edit self, party: PartyId) {
  claim @free() == old @free() + old @held_for(party) and not @holds.has(party)
  claim keeps_other_holds(old self, self, party)

  _ = @holds.swap_remove(party)
}

// Sells the bottles that a party drank, even of a kept vintage, and frees the rest.
pub fn Stock.settle(edit self, party: PartyId, drunk: Count) {
  claim succeeds == (drunk <= old @held_for(party))
  claim if fails {
    identical(self, old self)
  } else {
    @sold == old @sold + drunk and @free() == old @free() + old @held_for(party) - drunk
  }

  claim keeps_other_holds(old self, self, party)

  if drunk > @held_for(party) { fail Refusal.more_than_reserved(@held_for(party)) }
  @release(party)
  for _ in 0..drunk {
    bin = @usual_bin() else panic("a reserved bottle is in some bin")
    @racks[bin] = @in_bin(bin) - 1
    @sold += 1
  }
}

// Unless she says otherwise, a bottle comes from the bin that has the fewest, to clear it soonest.
pub fn Stock.usual_bin(self) -> BinId? {
  @racks.keys().filter(bin => @in_bin(bin) > 0).min_by(bin => @in_bin(bin))
}

pub fn Stock.open(edit self, bin: BinId, today: Date) {
  claim succeeds == (old @free() > 0 and old @in_bin(bin) > 0)
  claim if fails { identical(self, old self) } else { @opened.size == old @opened.size + 1 }
  claim only_unseals(old self, self)
  claim every fate: Fate { total_of(@opened, fate) == total_of(old @opened, fate) }

  @check_can_take(bin, 1)
  @racks[bin] = @in_bin(bin) - 1
  @opened.push(Bottle(@size, today))
}

// `position` is the bottle's place in `opened`.
pub fn Stock.draw_from(edit self, position: Int, fate: Fate, ml: Ml, keeps: KeepDays, today: Date) {
  claim succeeds
    == ((old @opened).get(position) is some(was)
      and ml <= was.left
      and not (fate == :poured and (old @is_kept or has_tired(was, keeps, today))))
  claim if fails { identical(self, old self) } else { is_drawn(old @opened, @opened, fate, ml) }
  claim if succeeds { @open_ml() == old @open_ml() - ml }
  claim identical(self, Stock { ..old self, opened: @opened })
  claim every at, bottle in old @opened { at == position or @opened[at] == bottle }

  bottle = @opened.get(position) else fail Refusal.missing
  if fate == :poured { @check_not_kept() }
  if fate == :poured and bottle.is_tired(keeps, today) { fail Refusal.tired(0) }
  if ml > bottle.left { fail Refusal.too_little_in_bottle(bottle.left) }
  _ = @opened[position].draw(fate, ml)
}

pub fn Stock.taste(edit self, position: Int, today: Date) {
  claim has_same_counts(old self, self)

  @check_not_kept()
  edit bottle = @opened.get(position) else fail Refusal.missing
  bottle.taste(today)
}

// These two say how much a draw may take, from the open bottles and in all.
pub fn Stock.open_for(self, fate: Fate, keeps: KeepDays, today: Date) -> Int {
  if fate == :poured { @dining_open_ml(keeps, today) } else { @open_ml() }
}

pub fn Stock.ml_for(self, fate: Fate, keeps: KeepDays, today: Date) -> Int {
  if fate == :poured { @dining_ml(keeps, today) } else { @free_ml() }
}

// A pour passes over the tired bottles, and any other draw begins with them. Open bottles are
// emptied from the oldest, and others are opened only as they are needed.
pub fn Stock.draw(edit self, fate: Fate, ml: Ml, keeps: KeepDays, today: Date) {
  claim succeeds == can_draw(old self, fate, ml, keeps, today)
  claim if fails { identical(self, old self) } else { is_drawn(old @opened, @opened, fate, ml) }
  claim if succeeds { unreserved_ml(self) == unreserved_ml(old self) - ml }
  claim only_unseals(old self, self)
  claim opens_no_more_than_needed(old self, self, fate, keeps, today)
  claim if fate == :poured { spares_tired(old @opened, @opened, keeps, today) }
  claim if succeeds and fate != :poured {
    tired_in(@opened, keeps, today) == max(0, tired_in(old @opened, keeps, today) - ml)
  }

  if fate == :poured { @check_not_kept() }
  there = @ml_for(fate, keeps, today)
  if ml > there {
    fail if there < @free_ml() { Refusal.tired(there) } else { Refusal.too_little_wine(there) }
  }

  while @open_for(fate, keeps, today) < ml {
    invariant is_drawn(old @opened, @opened, fate, 0) and carries_on(old @opened, @opened)
    invariant unreserved_ml(self) == unreserved_ml(old self) and only_unseals(old self, self)
    invariant tired_in(@opened, keeps, today) == tired_in(old @opened, keeps, today)
    invariant @opened.size == old @opened.size or @open_for(fate, keeps, today) < ml + @size

    @open(@usual_bin() else panic("a free bottle is in some bin"), today)
  }

  from_tired = if fate == :poured { 0 } else { min(ml, @tired_ml(keeps, today)) }
  drain(edit @opened, fate, from_tired, :tired, keeps, today)
  drain(edit @opened, fate, ml - from_tired, :good, keeps, today)
}

type Condition = good | tired

// Draws only from the bottles that are in that condition.
fn drain(
  edit bottles: List<Bottle>,
  fate: Fate,
  ml: Ml,
  from: Condition,
  keeps: KeepDays,
  today: Date,
) {
  proved require ml <= left_in_those(bottles, from, keeps, today)
  claim is_drawn(old bottles, bottles, fate, ml) and left_in(bottles) == left_in(old bottles) - ml
  claim bottles.size == old bottles.size and carries_on(old bottles, bottles)
  claim tired_in(bottles, keeps, today)
    == tired_in(old bottles, keeps, today) - (if from == :tired { ml } else { 0 })
  claim if from == :good or ml == 0 { spares_tired(old bottles, bottles, keeps, today) }

  var wanted = ml
  for at in 0..bottles.size {
    invariant is_drawn(old bottles, bottles, fate, ml - wanted)
    invariant left_in(bottles) == left_in(old bottles) - (ml - wanted)
    invariant tired_in(bottles, keeps, today)
      == tired_in(old bottles, keeps, today) - (if from == :tired { ml - wanted } else { 0 })
    invariant wanted <= left_in_those(bottles[at..], from, keeps, today)

    if bottles[at].is_tired(keeps, today) == (from == :tired) {
      wanted -= bottles[at].draw(fate, wanted)
    }
  }
}

spec fn left_in_those(
  bottles: [Bottle],
  condition: Condition,
  keeps: KeepDays,
  today: Date,
) -> Int {
  tired = tired_in(bottles, keeps, today)
  if condition == :tired { tired } else { left_in(bottles) - tired }
}

// Each bottle is still in its place, and none of its three totals has gone down.
pub spec fn carries_on(before: [Bottle], after: [Bottle]) -> Bool {
  before.size <= after.size and every at, was in before {
    now = after[at]
    now.size == was.size
      and now.opened_on == was.opened_on
      and now.poured >= was.poured
      and now.cooked >= was.cooked
      and now.discarded >= was.discarded
  }
}

// The total for `fate` has grown by `ml`, and the other two are as they were.
pub spec fn is_drawn(before: [Bottle], after: [Bottle], fate: Fate, ml: Int) -> Bool {
  every counted: Fate {
    total_of(after, counted) == total_of(before, counted) + (if counted == fate { ml } else { 0 })
  }
}

// Each bottle that was tired is just as it was.
pub spec fn spares_tired(before: [Bottle], after: [Bottle], keeps: KeepDays, today: Date) -> Bool {
  every at, was in before { not has_tired(was, keeps, today) or after.get(at) == was }
}

// Every count of bottles or milliliters, and every reservation, is as it was.
pub spec fn has_same_counts(before: Stock, after: Stock) -> Bool {
  identical(after, Stock { ..before, opened: after.opened, is_kept: after.is_kept })
    and after.opened.size == before.opened.size
    and every at, was in before.opened {
      now = after.opened[at]
      (now.poured, now.cooked, now.discarded, now.left)
        == (was.poured, was.cooked, was.discarded, was.left)
    }
}

// Any bottle that has left the racks was opened, and wasn't a party's.
spec fn only_unseals(before: Stock, after: Stock) -> Bool {
  identical(after.holds, before.holds)
    and (after.size, after.received, after.sold, after.lost, after.is_kept)
      == (before.size, before.received, before.sold, before.lost, before.is_kept)
}

spec fn keeps_other_holds(before: Stock, after: Stock, party: PartyId) -> Bool {
  every other: PartyId {
    other == party or after.holds.get(other) == before.holds.get(other)
  }
}

spec fn total_of(bottles: [Bottle], fate: Fate) -> Int {
  bottles.sum(bottle => bottle.amount(fate))
}

spec fn left_in(bottles: [Bottle]) -> Int { bottles.sum(bottle => bottle.left) }

// If a bottle has been opened, less than a bottle is left open of the wine that could be drawn.
pub spec fn opens_no_more_than_needed(
  before: Stock,
  after: Stock,
  fate: Fate,
  keeps: KeepDays,
  today: Date,
) -> Bool {
  passed_over = if fate == :poured { tired_in(after.opened, keeps, today) } else { 0 }
  after.opened.size == before.opened.size or left_in(after.opened) - passed_over < after.size
}

// These read the stock's own fields, so that they share no helper with the code.
pub spec fn unreserved_bottles(stock: Stock) -> Int {
  stock.racks.values().sum() - stock.holds.values().sum()
}

pub spec fn unreserved_ml(stock: Stock) -> Int {
  unreserved_bottles(stock) * stock.size + left_in(stock.opened)
}

pub spec fn has_tired(bottle: Bottle, keeps: KeepDays, today: Date) -> Bool {
  today.day_number() > bottle.opened_on.day_number() + keeps and bottle.tasted_on != today
}

pub spec fn tired_in(bottles: [Bottle], keeps: KeepDays, today: Date) -> Int {
  bottles.sum(bottle => if has_tired(bottle, keeps, today) { bottle.left } else { 0 })
}

pub spec fn ml_for_guests(stock: Stock, keeps: KeepDays, today: Date) -> Int {
  if stock.is_kept { 0 } else { unreserved_ml(stock) - tired_in(stock.opened, keeps, today) }
}

pub spec fn can_draw(stock: Stock, fate: Fate, ml: Int, keeps: KeepDays, today: Date) -> Bool {
  if fate == :poured {
    not stock.is_kept and ml <= ml_for_guests(stock, keeps, today)
  } else {
    ml <= unreserved_ml(stock)
  }
}
