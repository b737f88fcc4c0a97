// The bins, and what lies in them.
import unicode
import ./accounts { keeps_opened }
import ./cellar { Bin, Capacity, Cellar, tidy_name }
import ./ids { BinId }
import ./refusal { Refusal }

pub fn bottles_in(cellar: Cellar, bin: BinId) -> Int { cellar.total(stock => stock.in_bin(bin)) }

pub fn room_in(cellar: Cellar, bin: Bin) -> Int { bin.capacity - bottles_in(cellar, bin.id) }

pub fn check_room(cellar: Cellar, id: BinId, bottles: Int) {
  room = room_in(cellar, cellar.bin(id) else fail Refusal.missing)
  if bottles > room { fail Refusal.no_room(room) }
}

fn checked_name(cellar: Cellar, typed: Str, replaces: BinId?) -> Text {
  name_key = unicode.name_key(typed)
  if cellar.bins.any(bin => replaces != bin.id and unicode.name_key(bin.name) == name_key) {
    fail Refusal.bin_exists
  }

  tidy_name(typed)
}

pub fn add(edit cellar: Cellar, typed_name: Str, capacity: Capacity) -> BinId {
  claim keeps_opened(old cellar, cellar)

  name = checked_name(cellar, typed_name, none)
  id = BinId(cellar.new_id())
  cellar.bins.push(Bin { id, name, capacity })
  id
}

pub fn change(edit cellar: Cellar, id: BinId, typed_name: Str, capacity: Capacity) {
  claim keeps_opened(old cellar, cellar)

  name = checked_name(cellar, typed_name, id)
  bottles = bottles_in(cellar, id)
  if capacity < bottles { fail Refusal.bin_has_bottles(bottles) }
  edit bin = cellar.bin(id) else fail Refusal.missing
  bin = Bin { id, name, capacity }
}

pub fn remove(edit cellar: Cellar, id: BinId) {
  claim keeps_opened(old cellar, cellar)

  bottles = bottles_in(cellar, id)
  if bottles > 0 { fail Refusal.bin_has_bottles(bottles) }
  cellar.bins.retain(bin => bin.id != id)
}
