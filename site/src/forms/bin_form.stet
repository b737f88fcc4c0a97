// Adds a bin, or changes one.
import ../rules/bins
import ../rules/cellar { Bin, Capacity }
import ./dialogs { FormDialog }

pub view BinForm(saved: Bin? = none) {
  var name: Text = saved?.name else ""
  var capacity: Capacity? = saved?.capacity else 48

  fn save() {
    room = @capacity else return dialogs.complain("Say how many bottles it holds.")
    typed = @name
    if saved?.id is some(id) {
      dialogs.submit("Changed the bin.", (cellar, _) => bins.change(edit cellar, id, typed, room))
    } else {
      dialogs.submit("Added the bin.", (cellar, _) => { _ = bins.add(edit cellar, typed, room) })
    }
  }

  <FormDialog
    heading={if saved is none { "New bin" } else { "Edit the bin" }}
    verb="Save"
    on.submit={save()}
  >
    <label>
      "Name" <input autofocus placeholder="A1, or Under the stairs" value={edit @name}/>
    </label>
    <label>"Bottles it can hold" <input inputmode="numeric" value={edit @capacity}/></label>
  </FormDialog>
}
