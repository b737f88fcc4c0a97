// The daybook, which has one line for each thing that happened to a vintage on a day.
import json { Json }
import time { Date }
import ./bottle { Fate, Ml }
import ./ids { VintageId }

// `sign` says whether the wine came into the cellar or left it. Only what `sets_pace` is expected
// to go on happening.
pub table Movement | label: Str          | sign: Int | sets_pace: Bool | is_in_bottles: Bool {
  delivered        | "Delivered"         | 1         | false           | true
  sold             | "Sold"              | -1        | true            | true
  poured           | "Poured"            | -1        | true            | false
  cooked           | "Cooked"            | -1        | true            | false
  discarded        | "Discarded"         | -1        | true            | false
  party            | "Served at a party" | -1        | false           | true
  lost             | "Broken or missing" | -1        | false           | true
  found            | "Found"             | 1         | false           | true
}

pub Movement is Json

pub table movement_of(fate: Fate) -> Movement {
  :poured    => :poured
  :cooked    => :cooked
  :discarded => :discarded
}

pub data Entry { day: Date, vintage: VintageId, movement: Movement, ml: Ml }
pub Entry is Json

// Parties held `bottles` of the vintage until its reservations changed on `day`. The pace needs
// this, and the daybook doesn't show it.
pub data FormerHold { day: Date, vintage: VintageId, bottles: Int } where bottles >= 0
pub FormerHold is Json

// `was_kept` is how the vintage stood until she kept it or gave it back on `day`. This too is only
// for the pace.
pub data FormerKeeping { day: Date, vintage: VintageId, was_kept: Bool }
pub FormerKeeping is Json

pub type Journal {
  pub readonly entries: List<Entry> = [],
  pub readonly former_holds: List<FormerHold> = [],
  pub readonly former_keepings: List<FormerKeeping> = [],
}

pub Journal is Json

pub fn Journal.new() -> Journal { Journal {} }

// A day's glasses of one vintage add up on one line, which keeps years of them small enough to
// save.
pub fn Journal.note(edit self, day: Date, vintage: VintageId, movement: Movement, ml: Ml) {
  if ml == 0 { return }
  for position in reverse 0..@entries.size {
    edit entry = @entries[position]
    if entry.day != day { break }
    if entry.vintage == vintage and entry.movement == movement {
      entry.ml += ml
      return
    }
  }

  @entries.push(Entry { day, vintage, movement, ml })
}

pub fn Journal.note_hold(edit self, former: FormerHold) { @former_holds.push(former) }

pub fn Journal.note_keeping(edit self, former: FormerKeeping) { @former_keepings.push(former) }

pub fn Journal.forget(edit self, vintage: VintageId) {
  @entries.retain(entry => entry.vintage != vintage)
  @former_holds.retain(hold => hold.vintage != vintage)
  @former_keepings.retain(keeping => keeping.vintage != vintage)
}
