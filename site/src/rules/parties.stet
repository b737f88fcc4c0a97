// Parties, whose bottles stay reserved until the party is settled or canceled.
import time { Date }
import ./accounts { keeps_opened }
import ./cellar { Cellar, Party, tidy_name }
import ./ids { PartyId, VintageId }
import ./journal { FormerHold }
import ./refusal { Refusal }
import ./stock { Count, Stock }
import ./wine { Vintage }

pub fn add(edit cellar: Cellar, typed_name: Str, day: Date) -> PartyId {
  claim keeps_opened(old cellar, cellar)

  name = tidy_name(typed_name)
  id = PartyId(cellar.new_id())
  cellar.parties.push(Party { id, name, day })
  id
}

pub fn change(edit cellar: Cellar, id: PartyId, typed_name: Str, day: Date) {
  claim keeps_opened(old cellar, cellar)

  edit party = cellar.party(id) else fail Refusal.missing
  party = Party { id, name: tidy_name(typed_name), day }
}

// The pace goes by what parties held on each day, so this is noted whenever that changes.
fn hold_until_now(vintage: Vintage, today: Date) -> FormerHold {
  FormerHold { day: today, vintage: vintage.id, bottles: vintage.stock.reserved() }
}

fn change_holds(
  edit cellar: Cellar,
  today: Date,
  id: VintageId,
  make_change: fn(edit Stock) fails Refusal,
) {
  former = hold_until_now(cellar.vintage(id) else fail Refusal.missing, today)
  make_change(edit cellar.stock(id))
  cellar.journal.note_hold(former)
}

pub fn reserve(edit cellar: Cellar, today: Date, id: PartyId, vintage: VintageId, bottles: Count) {
  claim keeps_opened(old cellar, cellar)

  if cellar.party(id) is none { fail Refusal.missing }
  change_holds(edit cellar, today, vintage, stock => stock.reserve(id, bottles))
}

pub fn release(edit cellar: Cellar, today: Date, id: PartyId, vintage: VintageId) {
  claim keeps_opened(old cellar, cellar)

  change_holds(edit cellar, today, vintage, stock => stock.release(id))
}

pub fn cancel(edit cellar: Cellar, today: Date, id: PartyId) {
  claim keeps_opened(old cellar, cellar)

  cellar.parties.retain(party => party.id != id)
  for edit wine in cellar.wines {
    for edit vintage in wine.vintages {
      if vintage.stock.held_for(id) > 0 { cellar.journal.note_hold(hold_until_now(vintage, today)) }
      vintage.stock.release(id)
    }
  }
}

// Sells the bottles that the party drank, and frees the rest.
pub fn settle(edit cellar: Cellar, today: Date, id: PartyId, drunk: Map<VintageId, Count>) {
  claim keeps_opened(old cellar, cellar)

  if cellar.party(id) is none { fail Refusal.missing }

  // Stock.settle checks this too, but only as each vintage's turn comes. Checking them all first
  // means that a refusal leaves no party half settled.
  for vintage, bottles in drunk {
    held = cellar.stock(vintage).held_for(id)
    if bottles > held { fail Refusal.more_than_reserved(held) }
  }

  for vintage, bottles in drunk {
    change_holds(edit cellar, today, vintage, stock => stock.settle(id, bottles))
    ml = bottles * cellar.stock(vintage).size
    cellar.journal.note(today, vintage, :party, ml)
  }

  cancel(edit cellar, today, id)
}
