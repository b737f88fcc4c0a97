// What happens to bottles from day to day. Each change goes in both the stock and the daybook.
import time { Date }
import ./accounts {
  changes_no_count, changes_only_the_pick, has_drawn, keeps_opened, keeps_others_opened,
  opens_only_what_is_needed, spares_its_tired,
}
import ./bins
import ./bottle { Fate, Ml }
import ./cellar { Cellar }
import ./ids { BinId, VintageId }
import ./journal { FormerKeeping, Movement, movement_of }
import ./refusal { Refusal }
import ./stock { Count, Stock, can_draw }

fn note_bottles(
  edit cellar: Cellar,
  today: Date,
  id: VintageId,
  movement: Movement,
  bottles: Count,
) {
  ml = bottles * cellar.stock(id).size
  cellar.journal.note(today, id, movement, ml)
}

// Once the listed vintage has been opened or served, it stays on the list until it is used up.
// Serving another one, as when a guest asks for it, doesn't change the list.
fn serve(edit cellar: Cellar, today: Date, id: VintageId, take_out: fn(edit Stock) fails Refusal) {
  // This is asked first, since its last free bottle takes a vintage off the list.
  was_listed = cellar.wine_of(id)?.bottle_vintage(today)?.id == id
  take_out(edit cellar.stock(id))
  if was_listed { serve_first(edit cellar, id) }
}

pub fn serve_first(edit cellar: Cellar, id: VintageId) {
  claim keeps_opened(old cellar, cellar)

  edit wine = cellar.wine_of(id) else fail Refusal.missing
  wine.in_service = id
}

pub fn pick_coup_de_coeur(edit cellar: Cellar, id: VintageId) {
  claim succeeds == ((old cellar).vintage(id) is not none)
  claim cellar.coup_de_coeur == (if succeeds { some(id) } else { old cellar.coup_de_coeur })
  claim changes_only_the_pick(old cellar, cellar)

  if cellar.vintage(id) is none { fail Refusal.missing }
  cellar.coup_de_coeur = id
}

// She clears it from the vintage's own menu, so this leaves a newer pick of another tab's alone.
pub fn clear_coup_de_coeur(edit cellar: Cellar, id: VintageId) {
  claim succeeds == (old cellar.coup_de_coeur == id)
  claim cellar.coup_de_coeur == (if succeeds { none } else { old cellar.coup_de_coeur })
  claim changes_only_the_pick(old cellar, cellar)

  if cellar.coup_de_coeur != id { fail Refusal.changed_elsewhere }
  cellar.coup_de_coeur = none
}

pub fn deliver(edit cellar: Cellar, today: Date, id: VintageId, bin: BinId, bottles: Count) {
  claim keeps_opened(old cellar, cellar)

  bins.check_room(cellar, bin, bottles)
  cellar.stock(id).receive(bin, bottles)
  note_bottles(edit cellar, today, id, :delivered, bottles)
}

pub fn sell(edit cellar: Cellar, today: Date, id: VintageId, bin: BinId, bottles: Count) {
  claim keeps_opened(old cellar, cellar)

  // Selling a vintage out of turn, as the coup de cœur may be, doesn't put it in service.
  claim if (old cellar).wine_of(id)?.bottle_vintage(today)?.id != id {
    every at, wine in old cellar.wines { cellar.wines[at].in_service == wine.in_service }
  }

  serve(edit cellar, today, id, stock => stock.sell(bin, bottles))
  note_bottles(edit cellar, today, id, :sold, bottles)
}

pub fn draw(edit cellar: Cellar, today: Date, id: VintageId, fate: Fate, ml: Ml) {
  claim keeps_others_opened(old cellar, cellar, id)
  claim if succeeds { has_drawn(old cellar, cellar, id, fate, ml) }
  claim succeeds
    == ((old cellar).wine_of(id) is some(wine)
      and wine.vintage(id) is some(was)
      and can_draw(was.stock, fate, ml, wine.details.keeps_days, today))
  claim opens_only_what_is_needed(old cellar, cellar, id, fate, today)
  claim if fate == :poured { spares_its_tired(old cellar, cellar, id, today) }

  keeps = cellar.keeps_days(id)
  serve(edit cellar, today, id, stock => stock.draw(fate, ml, keeps, today))
  cellar.journal.note(today, id, movement_of(fate), ml)
}

pub fn open_bottle(edit cellar: Cellar, today: Date, id: VintageId) {
  claim keeps_others_opened(old cellar, cellar, id)
  claim if succeeds { has_drawn(old cellar, cellar, id, :poured, 0) }

  bin = cellar.stock(id).usual_bin() else fail Refusal.too_few_free(0, 0)
  serve(edit cellar, today, id, stock => stock.open(bin, today))
}

// Draws from one bottle, which is known by its place among the vintage's opened ones.
pub fn draw_from(
  edit cellar: Cellar,
  today: Date,
  id: VintageId,
  position: Int,
  fate: Fate,
  ml: Ml,
) {
  claim keeps_others_opened(old cellar, cellar, id)
  claim if succeeds { has_drawn(old cellar, cellar, id, fate, ml) }
  claim if fate == :poured { spares_its_tired(old cellar, cellar, id, today) }

  keeps = cellar.keeps_days(id)
  serve(edit cellar, today, id, stock => stock.draw_from(position, fate, ml, keeps, today))
  cellar.journal.note(today, id, movement_of(fate), ml)
}

// Keeps a vintage for the kitchen, or gives it back. Which vintage is in service doesn't change.
pub fn set_kept(edit cellar: Cellar, today: Date, id: VintageId, is_kept: Bool) {
  claim keeps_opened(old cellar, cellar)
  claim changes_no_count(old cellar, cellar)

  former = FormerKeeping { day: today, vintage: id, was_kept: cellar.stock(id).is_kept }
  cellar.stock(id).set_kept(is_kept)
  cellar.journal.note_keeping(former)
}

// She has found the bottle still good, so it isn't tired for the rest of the day.
pub fn taste(edit cellar: Cellar, today: Date, id: VintageId, position: Int) {
  claim keeps_others_opened(old cellar, cellar, id)
  claim changes_no_count(old cellar, cellar)

  cellar.stock(id).taste(position, today)
}

pub fn move(edit cellar: Cellar, id: VintageId, from: BinId, to: BinId, bottles: Count) {
  claim keeps_opened(old cellar, cellar)

  if from == to { fail Refusal.same_bin }
  bins.check_room(cellar, to, bottles)
  cellar.stock(id).move(from, to, bottles)
}

// Brings the book into line with what she has counted in a bin.
pub fn recount(edit cellar: Cellar, today: Date, id: VintageId, bin: BinId, counted: Count) {
  claim keeps_opened(old cellar, cellar)

  expected = cellar.stock(id).in_bin(bin)
  if counted > expected {
    bins.check_room(cellar, bin, counted - expected)
    cellar.stock(id).receive(bin, counted - expected)
    note_bottles(edit cellar, today, id, :found, counted - expected)
  } else if counted < expected {
    cellar.stock(id).write_off(bin, expected - counted)
    note_bottles(edit cellar, today, id, :lost, expected - counted)
  }
}
