// Adds a wine, or changes its details.
import router
import text_search
import widgets/combobox
import ../book
import ../rules/bottle { BottleSize, KeepDays }
import ../rules/ids { WineId }
import ../rules/titles { Titles }
import ../rules/wine { BottlesAMonth, Details, GlassSize, Style }
import ./dialogs { FormDialog }

pub view WineForm(id: WineId? = none, saved: Details = Details { name: "" }) {
  var typed = saved

  // These have vars of their own so that a field can be blank while she types.
  var bottle: BottleSize? = saved.bottle_size
  var glass: GlassSize? = saved.glass_size
  var keeps: KeepDays? = saved.keeps_days
  var expected: BottlesAMonth? = saved.estimate

  fn filled_in() -> Details? {
    Details {
      ..@typed,
      bottle_size: try @bottle,
      glass_size: try @glass,
      keeps_days: try @keeps,
      estimate: try @expected,
    }
  }

  fn save() {
    details = filled_in()
      else return dialogs.complain("Fill in each number, apart from the price of a glass.")
    name = title_once_saved(details, id)
    if id is some(wine) {
      dialogs.submit("Changed {name}.", (cellar, _) => cellar.change_wine(wine, details))
    } else {
      dialogs.submit("Added {name}.", (cellar, _) => { _ = cellar.add_wine(details) })

      // The form has closed if the wine was added, and its vintages are what she'll enter next.
      if dialogs.open is none and book.cellar.wines.last() is some(added) {
        router.push("/wines/{Int(added.id)}")
      }
    }
  }

  <FormDialog
    heading={if id is none { "New wine" } else { "Edit the wine" }}
    verb="Save"
    on.submit={save()}
  >
    <label>
      "Name" <input autofocus placeholder="Appellation or cuvée" value={edit @typed.name}/>
    </label>
    <label>"Producer" <input value={edit @typed.producer}/></label>
    <div class="field-pairs">
      <RegionField region={edit @typed.region}/>
      <label>
        "Style"
        <select value={edit @typed.style}>
          for style in Style.all { <option value={style.name}>{style.label}</option> }
        </select>
      </label>
      <label>"Bottle, in ml" <input inputmode="numeric" value={edit @bottle}/></label>
      <label>"Glass, in ml" <input inputmode="numeric" value={edit @glass}/></label>
      <label>
        "Bottles a month, at a guess" <input inputmode="numeric" value={edit @expected}/>
      </label>
      <label>"Days it keeps once open" <input inputmode="numeric" value={edit @keeps}/></label>
    </div>
    <label>
      "Price of a glass, in €"
      <input
        inputmode="decimal"
        placeholder="Blank if it isn't listed by the glass"
        value={edit @typed.glass_price}
      />
    </label>
  </FormDialog>
}

// The new name or style may be what gives the wine a namesake, or takes one away.
fn title_once_saved(typed: Details, replaces: WineId?) -> Text {
  details = Details { ..typed, name: typed.name.trim() }
  others = book.cellar.wines.filter(wine => replaces != wine.id).map(wine => wine.details)
  Titles(others + [details]).of_wine(details)
}

view RegionField(edit region: Text) {
  live known = book.cellar.regions().filter(it => text_search.contains(it, @region))

  <label>
    "Region"
    <combobox.Combobox
      aria-label="Region"
      text={@region}
      options={@known}
      no_options=""
      on.input={@region = value}
      on.pick={@region = value}
    >
      view row(option) { {option} }
    </combobox.Combobox>
  </label>
}
