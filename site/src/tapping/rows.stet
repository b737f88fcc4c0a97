// Which rows Tonight has, while some of them are pinned for her next tap.
import ../rules/offers { Offer }

// A row of Tonight. Its "Glass" may be drawn only to keep its place, and so may the whole row.
pub data Row { offer: Offer, shows_glass: Bool }

// Keeps the rows that are `pinned` where they are, with what is on offer now, and adds any others
// below them.
pub fn rows_around(pinned: [Row], current: [Offer]) -> List<Row> {
  // No row moves, gives way to another vintage or loses a button.
  claim result.size >= pinned.size and every at, was in pinned {
    result[at].offer.vintage.id == was.offer.vintage.id
      and (result[at].shows_glass or not was.shows_glass)
  }

  // A row serves nothing that is no longer offered, and no offer has to wait for its row.
  claim every row in result {
    not (row.offer.has_bottle or row.offer.has_glass)
      or any offer in current { identical(offer, row.offer) }
  }

  claim every row in result { row.shows_glass or not row.offer.has_glass }
  claim every offer in current {
    any row in result { row.offer.vintage.id == offer.vintage.id }
  }

  pinned.map(row => brought_up_to_date(row, current))
    + current
      .filter(offer => not pinned.any(row => row.offer.vintage.id == offer.vintage.id))
      .map(offer => Row { offer, shows_glass: offer.has_glass })
}

fn brought_up_to_date(row: Row, current: [Offer]) -> Row {
  offer = current.first_where(it => it.vintage.id == row.offer.vintage.id)
    else Offer { ..row.offer, has_bottle: false, has_glass: false, is_pushed: false }
  Row { offer, shows_glass: row.shows_glass or offer.has_glass }
}
