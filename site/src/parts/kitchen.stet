// The wine that is the kitchen's.
import ../book
import ../rules/ids { VintageId }
import ../rules/service

pub fn keep(id: VintageId, title: Str) {
  book.record("Kept {title} for the kitchen.", (cellar, today) => {
    service.set_kept(edit cellar, today, id, true)
  })
}

pub fn give_back(id: VintageId, title: Str) {
  book.record("Gave {title} back to the dining room.", (cellar, today) => {
    service.set_kept(edit cellar, today, id, false)
  })
}
