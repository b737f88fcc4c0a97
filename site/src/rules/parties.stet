// Parties, whose bottles stay reserved until the party is settled or canceled.
import time { Date }
import ./accounts { keeps_opened }
import ./cellar { Cellar, Party, tidy_name }
import ./ids { PartyId, VintageId }
import ./journal { FormerHold }
import ./refusal { Refusal }
import ./stock { Count }

pub fn add(edit cellar: Cellar, typed_name: Str, day: Date) -> PartyId {
  claim keeps_opened(old cellar, cellar)

  name = tidy_name(typed_name)
  id = PartyId(cellar.new_id())
  cellar.parties.push(Party { id, name, day })
  id
}

pub fn change(edit cellar: Cellar, id: PartyId, typed_name: Str, day: Date) {
  claim keeps_opened(old cellar, cellar)

  edit party = cellar.party(id) else fail Refusal.missing
  party = Party { id, name: tidy_name(typed_name), day }
}

pub fn reserve(edit cellar: Cellar, today: Date, id: PartyId, vintage: VintageId, bottles: Count) {
  claim keeps_opened(old cellar, cellar)

  if cellar.party(id) is none { fail Refusal.missing }
  former = FormerHold { day: today, vintage, bottles: cellar.stock(vintage).reserved() }
  cellar.stock(vintage).reserve(id, bottles)
  cellar.journal.note_hold(former)
}

pub fn release(edit cellar: Cellar, today: Date, id: PartyId, vintage: VintageId) {
  claim keeps_opened(old cellar, cellar)

  former = FormerHold { day: today, vintage, bottles: cellar.stock(vintage).reserved() }
  cellar.stock(vintage).release(id)
  cellar.journal.note_hold(former)
}

pub fn cancel(edit cellar: Cellar, today: Date, id: PartyId) {
  claim keeps_opened(old cellar, cellar)

  cellar.parties.retain(party => party.id != id)
  for edit wine in cellar.wines {
    for edit vintage in wine.vintages {
      if vintage.stock.held_for(id) > 0 {
        bottles = vintage.stock.reserved()
        cellar.journal.note_hold(FormerHold { day: today, vintage: vintage.id, bottles })
      }

      vintage.stock.release(id)
    }
  }
}

// Sells the bottles that the party drank, and frees the rest.
pub fn settle(edit cellar: Cellar, today: Date, id: PartyId, drunk: Map<VintageId, Count>) {
  claim keeps_opened(old cellar, cellar)

  if cellar.party(id) is none { fail Refusal.missing }
  for vintage, bottles in drunk {
    held = cellar.stock(vintage).held_for(id)
    if bottles > held { fail Refusal.more_than_reserved(held) }
  }

  for vintage, bottles in drunk {
    edit stock = cellar.stock(vintage)
    former = FormerHold { day: today, vintage, bottles: stock.reserved() }
    stock.settle(id, bottles)
    ml = bottles * stock.size
    cellar.journal.note_hold(former)
    cellar.journal.note(today, vintage, :party, ml)
  }

  cancel(edit cellar, today, id)
}
