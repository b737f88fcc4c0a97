// The forms for wine that is measured in milliliters.
import time { Date }
import ../book
import ../rules/bottle { Fate }
import ../rules/holdings { Holding }
import ../rules/journal { movement_of }
import ../rules/service
import ../wording { bottles, milliliters, summary_of_draw }
import ./dialogs { FormDialog }

type Amount = Int where 1 <= it <= 1_000_000, "Give a whole number of milliliters, from 1 up."

table heading_for(fate: Fate) -> Str {
  :poured    => "Pour"
  :cooked    => "Cook with"
  :discarded => "Discard"
}

pub view DrawForm(holding: Holding, fate: Fate) {
  var amount = Amount.of(starting_ml(holding, fate, book.today))

  fn save() {
    ml = @amount else return dialogs.complain("Say how many milliliters.")
    (id, chosen) = (holding.id, fate)
    dialogs.submit(summary_of_draw(chosen, ml, holding.title), (cellar, today) => {
      service.draw(edit cellar, today, id, chosen, ml)
    })
  }

  <FormDialog heading="{heading_for(fate)} {holding.title}" verb="Record" on.submit={save()}>
    <label>"Milliliters" <input inputmode="numeric" autofocus value={edit @amount}/></label>
    <div class="row">
      <button type="button" class="small" on.click={@amount = holding.wine.glass_size}>
        "A glass"
      </button>
      <button type="button" class="small" on.click={@amount = 250}>"25 cl"</button>
      <button type="button" class="small" on.click={@amount = 500}>"50 cl"</button>
      <button type="button" class="small" on.click={@amount = holding.wine.bottle_size}>
        "A bottle"
      </button>
    </div>
    <p class="muted preview">
      if @amount is some(ml) { {preview(holding, fate, ml, book.today)} }
    </p>
  </FormDialog>
}

fn starting_ml(holding: Holding, fate: Fate, today: Date) -> Int {
  if fate == :poured { return holding.wine.glass_size }
  open_ml = holding.vintage.stock.kitchen_open_ml(holding.wine.keeps_days, today)
  if open_ml > 0 { open_ml } else { holding.wine.bottle_size }
}

fn preview(holding: Holding, fate: Fate, ml: Int, today: Date) -> Text {
  (stock, keeps) = (holding.vintage.stock, holding.wine.keeps_days)
  if ml > stock.ml_for(fate, keeps, today) { return "That is more than there is to serve." }
  open_ml = stock.open_for(fate, keeps, today)
  needed = max(0, ml - open_ml).ceil_div(stock.size)
  left = milliliters(open_ml + needed * stock.size - ml)
  if needed == 0 { return "This comes from what is open, and leaves {left}." }
  "This opens {bottles(needed)}, and leaves {left} open."
}

pub view DrawFromForm(holding: Holding, position: Int) {
  live left = holding.vintage.stock.opened.get(position)?.left else 0
  var fate = Fate.poured
  var amount = Amount.of(min(holding.wine.glass_size, @left))

  fn save() {
    ml = @amount else return dialogs.complain("Say how many milliliters.")
    (id, bottle, chosen) = (holding.id, position, @fate)
    dialogs.submit(summary_of_draw(chosen, ml, holding.title), (cellar, today) => {
      service.draw_from(edit cellar, today, id, bottle, chosen, ml)
    })
  }

  <FormDialog heading="The open {holding.title}" verb="Record" on.submit={save()}>
    <label>
      "Where it went"
      <select value={edit @fate}>
        for choice in Fate.all {
          <option value={choice.name}>{movement_of(choice).label}</option>
        }
      </select>
    </label>
    <label>"Milliliters" <input inputmode="numeric" value={edit @amount}/></label>
    <div class="row">
      <button type="button" class="small" on.click={@amount = Amount.of(@left)}>
        "All {milliliters(@left)}"
      </button>
    </div>
  </FormDialog>
}
