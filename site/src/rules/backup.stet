// Reads a backup file. Its types check that bottles and milliliters add up, and the rest is checked
// here, since the file may have been edited by hand.
import json
import ./bins { room_in }
import ./cellar { Cellar }
import ./journal { Entry }
import ./wine { Vintage, Wine }

// Ids are given out one at a time by hand, so only damage could bring a book near this.
const most_ids = 1_000_000_000

pub fn read_backup(text: Str) -> Cellar? {
  cellar = try json.try_decode<Cellar>(text)
  if is_sound(cellar) { cellar } else { none }
}

fn is_sound(cellar: Cellar) -> Bool {
  has_distinct_ids(cellar)
    and cellar.wines.all(wine => wine.vintages.all(vintage => fits_in(cellar, wine, vintage)))
    and cellar.bins.all(bin => room_in(cellar, bin) >= 0)
    and cellar.journal.entries.all(entry => could_have_happened(cellar, entry))
    and cellar.journal.former_keepings.all(keeping => cellar.vintage(keeping.vintage) is not none)
    and (cellar.coup_de_coeur.map(id => cellar.vintage(id) is not none) else true)
    and cellar.last_id <= most_ids
}

fn could_have_happened(cellar: Cellar, entry: Entry) -> Bool {
  vintage = cellar.vintage(entry.vintage) else return false
  entry.ml / vintage.stock.size <= vintage.stock.received
}

fn has_distinct_ids(cellar: Cellar) -> Bool {
  ids = cellar.wines.map(wine => Int(wine.id))
    + cellar.wines.flat_map(wine => wine.vintages.map(vintage => Int(vintage.id)))
    + cellar.bins.map(bin => Int(bin.id))
    + cellar.parties.map(party => Int(party.id))
  Set.of(ids).size == ids.size and ids.all(id => id <= cellar.last_id)
}

fn fits_in(cellar: Cellar, wine: Wine, vintage: Vintage) -> Bool {
  stock = vintage.stock
  stock.size == wine.details.bottle_size
    and stock.racks.all((bin, bottles) => bottles == 0 or cellar.bin(bin) is not none)
    and stock.holds.all((party, _) => cellar.party(party) is not none)
}
