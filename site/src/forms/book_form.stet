// The forms that name the bistro.
import router
import ../book
import ../rules/bins
import ../rules/cellar { Cellar, tidy_name }
import ./dialogs { FormDialog }

pub view RenameForm() {
  var name = book.cellar.bistro

  fn save() {
    typed = @name
    dialogs.submit("Renamed the bistro.", (cellar, _) => cellar.rename(typed))
  }

  <FormDialog heading="Rename the bistro" verb="Save" on.submit={save()}>
    <label>"Name of the bistro" <input autofocus value={edit @name}/></label>
  </FormDialog>
}

fn empty_book(typed_name: Str) -> Cellar {
  var cellar = Cellar(tidy_name(typed_name))
  _ = bins.add(edit cellar, "Main rack", 240)
  cellar
}

pub view NewBookForm() {
  var name = ""

  fn save() {
    fresh = empty_book(@name) catch refusal { return dialogs.complain(refusal.message()) }
    book.replace_with("Started an empty book.", fresh)
    dialogs.close()
    router.push("/wines")
  }

  <FormDialog heading="Start an empty book" verb="Erase and start" on.submit={save()}>
    <p>"This replaces every wine, bin, party and record of {book.cellar.bistro}."</p>
    <label>"Name of the bistro" <input autofocus value={edit @name}/></label>
  </FormDialog>
}
