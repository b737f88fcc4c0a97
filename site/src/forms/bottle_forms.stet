// The forms for wine that is counted in sealed bottles.
import ../book
import ../rules/holdings { Holding }
import ../rules/service
import ../wording { bin_name, bottles }
import ./bin_select { FromBin, IntoBin, no_bin, roomiest_bin }
import ./dialogs { FormDialog }

pub type SomeBottles = Int where 1 <= it <= 100_000, "Give a whole number of bottles, from 1 up."
pub type AnyBottles = Int where 0 <= it <= 100_000, "Give a whole number of bottles."

pub const no_count = "Say how many bottles."
const none_sealed = "There are no sealed bottles of it."

pub view DeliveryForm(holding: Holding) {
  var typed: SomeBottles? = 12
  var chosen = holding.vintage.stock.usual_bin() else roomiest_bin()

  fn save() {
    count = @typed else return dialogs.complain(no_count)
    bin = @chosen else return dialogs.complain(no_bin)
    id = holding.id
    dialogs.submit("Took in {bottles(count)} of {holding.title}.", (cellar, today) => {
      service.deliver(edit cellar, today, id, bin, count)
    })
  }

  <FormDialog heading="A delivery of {holding.title}" verb="Record" on.submit={save()}>
    <label>"Bottles" <input inputmode="numeric" autofocus value={edit @typed}/></label>
    <IntoBin chosen={edit @chosen}/>
  </FormDialog>
}

pub view SaleForm(holding: Holding) {
  var typed: SomeBottles? = 1
  var chosen = holding.vintage.stock.usual_bin()

  fn save() {
    count = @typed else return dialogs.complain(no_count)
    bin = @chosen else return dialogs.complain(none_sealed)
    id = holding.id
    dialogs.submit("Sold {bottles(count)} of {holding.title}.", (cellar, today) => {
      service.sell(edit cellar, today, id, bin, count)
    })
  }

  <FormDialog heading="Sell {holding.title}" verb="Record" on.submit={save()}>
    <label>"Bottles" <input inputmode="numeric" autofocus value={edit @typed}/></label>
    <FromBin stock={holding.vintage.stock} chosen={edit @chosen}/>
  </FormDialog>
}

pub view MoveForm(holding: Holding) {
  var source = holding.vintage.stock.usual_bin()
  var target = roomiest_bin(apart_from: @source)
  var typed: SomeBottles? = 1

  fn save() {
    count = @typed else return dialogs.complain(no_count)
    from = @source else return dialogs.complain(none_sealed)
    to = @target else return dialogs.complain(no_bin)
    id = holding.id
    dialogs.submit("Moved {bottles(count)} to {bin_name(book.cellar, to)}.", (cellar, _) => {
      service.move(edit cellar, id, from, to, count)
    })
  }

  <FormDialog heading="Move {holding.title}" verb="Record" on.submit={save()}>
    <label>"Bottles" <input inputmode="numeric" autofocus value={edit @typed}/></label>
    <FromBin stock={holding.vintage.stock} chosen={edit @source}/>
    <IntoBin chosen={edit @target}/>
  </FormDialog>
}

pub view RecountForm(holding: Holding) {
  var typed: AnyBottles? = none
  var chosen = holding.vintage.stock.usual_bin() else roomiest_bin()

  fn save() {
    count = @typed else return dialogs.complain(no_count)
    bin = @chosen else return dialogs.complain(no_bin)
    id = holding.id
    dialogs.submit("Counted {bottles(count)} of {holding.title}.", (cellar, today) => {
      service.recount(edit cellar, today, id, bin, count)
    })
  }

  <FormDialog heading="Count {holding.title}" verb="Record" on.submit={save()}>
    <FromBin
      label="In bin"
      stock={holding.vintage.stock}
      lists_every_bin={true}
      chosen={edit @chosen}
    />
    <label>"Bottles really there" <input inputmode="numeric" autofocus value={edit @typed}/></label>
    <p class="muted">"Any difference goes in the daybook as broken or missing, or as found."</p>
  </FormDialog>
}
