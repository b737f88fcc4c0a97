// The forms that plan a party, reserve its wine, and settle it afterward.
import time { Date }
import ../book
import ../rules/cellar { Party }
import ../rules/holdings { holdings }
import ../rules/ids { VintageId }
import ../rules/parties
import ../rules/stock { Count }
import ../wording { bottles }
import ./bottle_forms { AnyBottles, SomeBottles, no_count }
import ./dialogs { FormDialog }

pub view PartyForm(saved: Party? = none) {
  var name: Text = saved?.name else ""
  var date: Date? = saved?.day

  fn save() {
    day = @date else return dialogs.complain("Give the day of the party.")
    typed = @name
    if saved?.id is some(id) {
      dialogs.submit(
        "Changed the party.",
        (cellar, _) => parties.change(edit cellar, id, typed, day),
      )
    } else {
      dialogs.submit("Added the party.", (cellar, _) => {
        _ = parties.add(edit cellar, typed, day)
      })
    }
  }

  <FormDialog
    heading={if saved is none { "New party" } else { "Edit the party" }}
    verb="Save"
    on.submit={save()}
  >
    <label>"Name" <input autofocus value={edit @name}/></label>
    <label>"Day" <input type="date" value={edit @date}/></label>
  </FormDialog>
}

pub view ReserveForm(party: Party) {
  var chosen: VintageId? = none
  var typed: SomeBottles? = 6
  live choices =
    holdings(book.cellar, book.titles, stock => stock.free() > 0).sorted_by(it => it.title[..])

  fn save() {
    vintage = @chosen else return dialogs.complain("Choose a wine.")
    count = @typed else return dialogs.complain(no_count)
    id = party.id
    dialogs.submit("Reserved {bottles(count)} for {party.name}.", (cellar, today) => {
      parties.reserve(edit cellar, today, id, vintage, count)
    })
  }

  <FormDialog heading="Reserve for {party.name}" verb="Reserve" on.submit={save()}>
    <label>
      "Wine"
      <select value={edit @chosen}>
        <option value="">"Choose…"</option>
        for choice in @choices {
          named = [choice.title, choice.wine.producer].filter(it => not it.is_empty()).join(", ")
          stock = choice.vintage.stock
          note = if stock.is_kept { "kept for the kitchen" } else { "{stock.free()} free" }
          <option value="{Int(choice.id)}" disabled={stock.is_kept}>"{named} ({note})"</option>
        }
      </select>
    </label>
    <label>"Bottles" <input inputmode="numeric" value={edit @typed}/></label>
  </FormDialog>
}

data Tally { vintage: VintageId, label: Text, drunk: AnyBottles? }

pub view SettleForm(party: Party) {
  var tallies = holdings(book.cellar, book.titles, stock => stock.held_for(party.id) > 0)
    .map(holding => {
      held = holding.vintage.stock.held_for(party.id)
      Tally { vintage: holding.id, label: "{holding.title}, of {held}", drunk: AnyBottles.of(held) }
    })

  fn save() {
    var drunk = Map<VintageId, Count>()
    for tally in @tallies {
      drunk[tally.vintage] = tally.drunk else return dialogs.complain(no_count)
    }

    id = party.id
    dialogs.submit("Settled {party.name}.", (cellar, today) => {
      parties.settle(edit cellar, today, id, drunk)
    })
  }

  <FormDialog heading="Settle {party.name}" verb="Settle" on.submit={save()}>
    <p class="muted">
      "How many bottles did they drink? Those count as sold, and the rest are freed."
    </p>
    for i, tally in @tallies key i {
      <label>{tally.label} <input inputmode="numeric" value={edit @tallies[i].drunk}/></label>
    }
  </FormDialog>
}
