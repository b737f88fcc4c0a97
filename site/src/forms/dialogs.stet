// Which form is open, and the frame that every form has.
import time { Date }
import widgets/dialog
import ../book
import ../rules/bottle { Fate }
import ../rules/cellar { Bin, Cellar, Party, VintageDetails }
import ../rules/holdings { holdings }
import ../rules/ids { VintageId, WineId }
import ../rules/refusal { Refusal }
import ../rules/wine { Details }

pub type Form =
  | new_bin
  | edit_bin(Bin)
  | new_wine
  | edit_wine(WineId, Details)
  | new_vintage(WineId)
  | vintage(VintageId, Job)
  | new_party
  | edit_party(Party)
  | reserve(Party)
  | settle(Party)
  | rename
  | new_book

// This is what a form does with a vintage that is already in the book.
pub type Job = change | deliver | sell | move | recount | draw(Fate) | draw_from(position: Int)

// This is what a form was filled in from, and would write over.
type Basis =
  | nothing
  | bistro(Text)
  | bin(Bin?)
  | wine(Details?)
  | vintage(VintageDetails)
  | party(Party?)
  | holds(List<(VintageId, Int)>)

fn basis_of(form: Form, cellar: Cellar) -> Basis {
  match form {
    :rename => :bistro(cellar.bistro)
    :edit_bin(bin) => :bin(cellar.bin(bin.id))
    :edit_wine(id, _) => :wine(cellar.wine(id)?.details)
    :vintage(id, :change) => {
      vintage = cellar.vintage(id) else return :nothing
      :vintage(VintageDetails { year: vintage.year, window: vintage.window, price: vintage.price })
    }
    :edit_party(party) => :party(cellar.party(party.id))
    :settle(party) => {
      held = holdings(cellar, cellar.titles(), stock => stock.held_for(party.id) > 0)
      :holds(held.map(it => (it.id, Int(it.vintage.stock.held_for(party.id)))))
    }
    :new_bin | :new_wine | :new_vintage(_) | :new_party | :reserve(_) | :new_book => :nothing
    :vintage(_, :deliver | :sell | :move | :recount | :draw(_) | :draw_from(_)) => :nothing
  }
}

pub var open: Form? = none
var basis = Basis.nothing
var problem: Text? = none

pub fn show(wanted: Form) {
  @open = wanted
  @basis = basis_of(wanted, book.cellar)
  @problem = none
}

pub fn close() { @open = none }

pub fn complain(message: Str) { @problem = message }

// Makes the change and closes the form. If it is refused, the form stays, and says why.
pub fn submit(summary: Str, make_change: pure fn(edit Cellar, Date) fails Refusal) {
  form = copy @open else panic("only an open form is submitted")
  filled_from = copy @basis
  book.change(summary, cellar => basis_of(form, cellar) != filled_from, make_change) catch refusal {
    return complain(refusal.message())
  }

  close()
}

// A stray click outside an AlertDialog doesn't close it, so a half-filled form isn't lost.
pub view FormDialog(heading: Str, verb: Str, on.submit, children: view()) {
  <dialog.AlertDialog aria-label={heading} on.close={close()}>
    <form on.submit={on.submit()} on.input={@problem = none}>
      <h2>{heading}</h2>
      children()
      if @problem is some(message) { <p class="alert danger" role="alert">{message}</p> }
      <footer>
        <button type="button" on.click={close()}>"Cancel"</button>
        <button class="primary">{verb}</button>
      </footer>
    </form>
  </dialog.AlertDialog>
}
