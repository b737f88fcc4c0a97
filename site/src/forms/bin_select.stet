// The fields for choosing a bin.
import ../book
import ../rules/bins { room_in }
import ../rules/ids { BinId }
import ../rules/stock { Stock }

pub const no_bin = "Add a bin to put them in first, on the Bins screen."

// Returns the bin that new bottles most likely go in.
pub fn roomiest_bin(apart_from: BinId? = none) -> BinId? {
  book.cellar.bins.filter(bin => apart_from != bin.id).max_by(bin => room_in(book.cellar, bin))?.id
}

pub view IntoBin(edit chosen: BinId?) {
  <label>
    "Into bin"
    <select value={edit @chosen}>
      for bin in book.cellar.bins {
        <option value="{Int(bin.id)}">"{bin.name} (room for {room_in(book.cellar, bin)})"</option>
      }
    </select>
  </label>
}

pub view FromBin(
  stock: Stock,
  edit chosen: BinId?,
  label: Str = "From bin",
  lists_every_bin: Bool = false,
) {
  <label>
    {label}
    <select value={edit @chosen}>
      for bin in book.cellar.bins if lists_every_bin or stock.in_bin(bin.id) > 0 {
        <option value="{Int(bin.id)}">"{bin.name} ({stock.in_bin(bin.id)} there)"</option>
      }
    </select>
  </label>
}
