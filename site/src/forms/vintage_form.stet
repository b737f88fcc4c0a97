// Adds a vintage along with its first bottles, or changes one.
import ../rules/cellar { VintageDetails }
import ../rules/ids { WineId }
import ../rules/service
import ../rules/wine { DrinkingWindow, Price, Vintage, Year }
import ./bin_select { IntoBin, no_bin, roomiest_bin }
import ./bottle_forms { AnyBottles }
import ./dialogs { FormDialog }

pub view VintageForm(wine: WineId, saved: Vintage? = none) {
  var year: Year? = saved?.year
  var first_year: Year? = saved?.window.from
  var last_year: Year? = saved?.window.through
  var bottle_price: Price? = saved?.price
  var bottles: AnyBottles? = 12
  var bin = roomiest_bin()
  var is_for_the_kitchen = false

  fn save() {
    from = @first_year else return dialogs.complain("Give the year that it is ready from.")
    through = @last_year else return dialogs.complain("Give the last of its best years.")
    if through < from {
      return dialogs.complain("Its best years can't end before they begin.")
    }

    price = @bottle_price else return dialogs.complain("Give the price of a bottle.")
    details = VintageDetails { year: @year, window: DrinkingWindow { from, through }, price }
    id = saved?.id else return add(details)
    dialogs.submit("Changed the vintage.", (cellar, _) => cellar.change_vintage(id, details))
  }

  fn add(details: VintageDetails) {
    into = @bin else return dialogs.complain(no_bin)
    count = @bottles else return dialogs.complain("Say how many bottles there are, even if it's 0.")
    (wine_id, is_kept) = (wine, @is_for_the_kitchen)
    dialogs.submit("Added the vintage.", (cellar, today) => {
      id = cellar.add_vintage(wine_id, details)
      if is_kept { service.set_kept(edit cellar, today, id, true) }
      service.deliver(edit cellar, today, id, into, count)
    })
  }

  <FormDialog
    heading={if saved is none { "New vintage" } else { "Edit the vintage" }}
    verb="Save"
    on.submit={save()}
  >
    <div class="field-pairs">
      <label>
        "Year"
        <input inputmode="numeric" autofocus placeholder="Blank if non-vintage" value={edit @year}/>
      </label>
      <label>
        "Price of a bottle, in €" <input inputmode="decimal" value={edit @bottle_price}/>
      </label>
      <label>
        "Ready from" <input inputmode="numeric" placeholder="A year" value={edit @first_year}/>
      </label>
      <label>
        "At its best through"
        <input inputmode="numeric" placeholder="A year" value={edit @last_year}/>
      </label>
      if saved is none {
        <label>"Bottles" <input inputmode="numeric" value={edit @bottles}/></label>
        <IntoBin chosen={edit @bin}/>
      }
    </div>
    if saved is none {
      <label>
        <input type="checkbox" checked={edit @is_for_the_kitchen}/>"Keep it for the kitchen"
      </label>
    }
  </FormDialog>
}
