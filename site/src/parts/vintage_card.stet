// One vintage, with where each of its bottles is or went.
import icons { Icon }
import widgets/dialog
import widgets/menus { Menu, MenuItem }
import ../book
import ../changes
import ../forms/dialogs { Job }
import ../rules/bottle { Fate }
import ../rules/cellar { check_can_remove_vintage }
import ../rules/refusal { Refusal }
import ../rules/stock { Stock }
import ../rules/wine { Vintage, Wine }
import ../rules/wine_list
import ../wording { euros, milliliters }

pub view VintageCard(wine: Wine, vintage: Vintage) {
  live standing = wine_list.standing(wine, vintage, book.coup_de_coeur, book.today)
  live is_picked = book.coup_de_coeur == vintage.id
  live has_faded =
    not vintage.stock.is_gone() and vintage.window.maturity(book.today) == :past_its_best

  live has_dining_bottle = vintage.stock.dining_bottles() > 0
  live has_dining_wine = vintage.stock.dining_ml(wine.details.keeps_days, book.today) > 0
  live has_free_wine = vintage.stock.free_ml() > 0
  live tired_ml = vintage.stock.tired_ml(wine.details.keeps_days, book.today)

  fn begin(job: Job) { dialogs.show(:vintage(vintage.id, job)) }

  <article class="card vintage wine-{wine.details.style.name}" aria-label={vintage.name()}>
    <header>
      <h2>{vintage.name()}</h2>
      <span class="badge" class.success={@standing == :listed}>{@standing.label}</span>
      if @has_faded { <span class="badge warning">"Past its best"</span> }
      if @is_picked { <span class="badge primary">"Coup de cœur"</span> }
    </header>
    <p class="muted">
      "Best from {vintage.window.from} through {vintage.window.through} · {euros(vintage.price)}"
    </p>
    if vintage.stock.is_kept {
      <p class="warning">{Refusal.kept.message()}</p>
    } else if @tired_ml > 0 {
      <p class="warning">
        "{milliliters(@tired_ml)} has been open too long to pour, and is the kitchen's."
      </p>
    }
    if @is_picked and not vintage.is_fit_to_list(book.today) {
      <p class="warning">"It won't head the carte until it has a bottle that can be listed."</p>
    }
    <Account stock={vintage.stock}/>
    <footer>
      <button class="small" disabled={not @has_dining_bottle} on.click={begin(:sell)}>
        "Sell"
      </button>
      <button class="small" disabled={not @has_dining_wine} on.click={begin(:draw(:poured))}>
        "Pour"
      </button>
      <button class="small" disabled={not @has_free_wine} on.click={begin(:draw(:cooked))}>
        "Cook"
      </button>
      <MoreMenu
        title={book.titles.of_vintage(wine.details, vintage)}
        vintage={vintage}
        is_waiting={wine_list.waits_its_turn(wine, vintage, book.today)}
        is_picked={@is_picked}
        on.begin={begin(value)}
      />
    </footer>
  </article>
}

view Account(stock: Stock) {
  live places = book.cellar.bins
    .filter(bin => stock.in_bin(bin.id) > 0)
    .map(bin => "{stock.in_bin(bin.id)} in {bin.name}")

  <dl>
    <dt>"Sealed"</dt>
    <dd>
      if @places.is_empty() { "0" } else { {@places.join(", ")} }
    </dd>
    if stock.reserved() > 0 {
      <dt class="part">"reserved"</dt><dd>"{stock.reserved()}"</dd>
    }
    <dt>"Sold"</dt><dd>"{stock.sold}"</dd>
    if stock.lost > 0 { <dt>"Broken or missing"</dt><dd>"{stock.lost}"</dd> }
    <dt>"Opened"</dt><dd>"{stock.opened.size}"</dd>
    if not stock.opened.is_empty() {
      for fate in Fate.all {
        <dt class="part">{fate.name}</dt><dd>{milliliters(stock.total(fate))}</dd>
      }
      <dt class="part">"left"</dt><dd>{milliliters(stock.open_ml())}</dd>
    }
    <dt class="total">"Received"</dt><dd class="total">"{stock.received}"</dd>
  </dl>
}

view MoreMenu(title: Str, vintage: Vintage, is_waiting: Bool, is_picked: Bool, on.begin: Job) {
  action remove() {
    skip if running

    check_can_remove_vintage(vintage) catch refusal { return book.show_refusal(refusal) }
    (id, summary) = (vintage.id, "Removed {title}.")
    detail = "Its bottles, its reservations and its lines in the daybook go with it."
    if await dialog.confirm("Remove {title}?", detail, accept: "Remove", is_destructive: true) {
      book.remove_vintage(summary, id) catch refusal { book.show_refusal(refusal) }
    }
  }

  <Menu class="ghost icon small end" aria-label="More for {vintage.name()}">
    view label() { <Icon name={icons.ellipsis}/> }
    <MenuItem on.click={on.begin(:deliver)}>"Take a delivery…"</MenuItem>
    if vintage.stock.free() > 0 {
      <MenuItem on.click={changes.open_bottle(vintage.id, title)}>"Open a bottle"</MenuItem>
    }
    if vintage.stock.sealed() > 0 {
      <MenuItem on.click={on.begin(:move)}>"Move to another bin…"</MenuItem>
    }
    <MenuItem on.click={on.begin(:recount)}>"Correct the count…"</MenuItem>
    if is_waiting {
      <MenuItem on.click={changes.serve_first(vintage.id, title)}>
        "Serve this vintage first"
      </MenuItem>
    }
    if is_picked {
      <MenuItem on.click={changes.clear_coup_de_coeur(vintage.id, title)}>
        "Clear the coup de cœur"
      </MenuItem>
    } else {
      <MenuItem on.click={changes.pick_coup_de_coeur(vintage.id, title)}>
        "Make it the coup de cœur"
      </MenuItem>
    }
    if vintage.stock.is_kept {
      <MenuItem on.click={changes.give_back(vintage.id, title)}>
        "Give it back to the dining room"
      </MenuItem>
    } else {
      <MenuItem on.click={changes.keep_for_the_kitchen(vintage.id, title)}>
        "Keep it for the kitchen"
      </MenuItem>
    }
    <MenuItem on.click={on.begin(:change)}>"Edit the vintage…"</MenuItem>
    <MenuItem on.click={remove()}>"Remove the vintage…"</MenuItem>
  </Menu>
}
