// The screen that stays open during service.
import icons { Icon }
import locale
import text_search
import time { Date }
import ../book
import ../changes
import ../forms/dialogs
import ../frame { Frame }
import ../notes { advice_in_brief }
import ../parts/kitchen { ForTheKitchen }
import ../parts/open_bottles { OpenBottles }
import ../parts/wine_link { WineLink }
import ../rules/offers { Offer, offers }
import ../tapping/rows { Row }
import ../tapping/stillness { RowButtons, RowWords, ServeButton }
import ../wording { bin_name, bottles, milliliters }

view Tonight() at "/" in Frame {
  <title>"Tonight · Cellar Book"</title>
  <header>
    <hgroup>
      <h1>"Tonight at {book.cellar.bistro}"</h1>
      <p>{locale.date(book.today, :full)}</p>
    </hgroup>
  </header>
  <Figures/>
  <Warning/>
  <stillness.Section class="service">
    <OnTheList/>
    <div class="beside"><ForTheKitchen/><OpenBottles/></div>
  </stillness.Section>
}

view Figures() {
  live entries = book.cellar.journal.entries.filter(entry => entry.day == book.today)
  live sold =
    @entries.filter(it => it.movement is :sold | :party).sum(it => book.cellar.bottles_of(it))
  live poured = @entries.filter(it => it.movement == :poured).sum(it => it.ml)
  live cooked = @entries.filter(it => it.movement == :cooked).sum(it => it.ml)

  <dl class="stats">
    <div>
      <dt>"In the cellar"</dt><dd>{bottles(book.cellar.total(stock => stock.sealed()))}</dd>
    </div>
    <div><dt>"Sold today"</dt><dd>{bottles(@sold)}</dd></div>
    <div><dt>"Poured today"</dt><dd>{milliliters(@poured)}</dd></div>
    <div><dt>"Cooked today"</dt><dd>{milliliters(@cooked)}</dd></div>
  </dl>
}

view Warning() {
  live outlasting = book.outlooks.sum(outlook => outlook.total_outlasting())
  live advice = advice_in_brief(book.outlooks, book.titles)

  if @outlasting == 0 { return }
  <aside>
    <Icon name={icons.hourglass}/>
    <p>
      <strong>
        "{bottles(@outlasting)} will outlast {if @outlasting == 1 { "its" } else { "their" }} best years."
      </strong>
      if not @advice.is_empty() { " {@advice.join(" ")}" }
    </p>
    <a href="/forecast">"See the forecast"</a>
  </aside>
}

view OnTheList() {
  var search = ""
  live found = offers(book.outlooks, book.titles, book.coup_de_coeur)
    .filter(offer => text_search.contains("{offer.title} {offer.wine.producer}", @search.trim()))
  live rows = stillness.rows_for(@found)

  <section>
    <header>
      <h2>"On the list"</h2>
      <input
        type="search"
        aria-label="Find a wine"
        placeholder="Find a wine"
        value={edit @search}
        on.input={stillness.unpin()}
      />
    </header>
    <ul class="offers" tabindex="-1">
      for row in @rows key row.offer.vintage.id {
        <OfferRow row={row} on.tap={stillness.pin(@rows)}/>
      }
    </ul>
    if @rows.is_empty() {
      <p class="empty">
        if @search.is_blank() {
          "No wine is ready to serve yet."
        } else {
          "Nothing on the list has that name."
        }
      </p>
    }
  </section>
}

view OfferRow(row: Row, on.tap) {
  live offer = row.offer
  live is_offered = @offer.has_bottle or @offer.has_glass

  <li>
    <span class="dot wine-{@offer.wine.style.name}"></span>
    <RowWords class="what" row={row}>
      <strong><WineLink wine={@offer.wine_id}>{@offer.title}</WineLink></strong>
      if @offer.is_picked { " " <span class="badge primary">"Coup de cœur"</span> }
      if @offer.is_pushed { " " <span class="badge warning">"Push"</span> }
      <small>
        if @is_offered { {whereabouts(@offer, book.today)} } else { "No longer offered" }
      </small>
    </RowWords>
    <RowButtons class="buttons" row={row}>
      if row.shows_glass {
        <ServeButton
          aria-label="Pour a glass of {@offer.title}"
          can_serve={@offer.has_glass}
          on.tap={on.tap()}
          on.serve={changes.pour_glass(@offer)}
        >
          <Icon name={icons.wine}/>"Glass"
        </ServeButton>
      }
      <ServeButton
        aria-label="Sell a bottle of {@offer.title}"
        can_serve={@offer.has_bottle}
        on.tap={on.tap()}
        on.serve={changes.sell_bottle(@offer)}
      >
        <Icon name={icons.bottle_wine}/>"Bottle"
      </ServeButton>
      <button
        class="ghost icon"
        aria-label="Send {@offer.title} to the kitchen"
        data-tip="Send to the kitchen"
        disabled={not @is_offered}
        on.click={dialogs.show(:vintage(@offer.vintage.id, :draw(:cooked)))}
      >
        <Icon name={icons.cooking_pot}/>
      </button>
    </RowButtons>
  </li>
}

fn whereabouts(offer: Offer, today: Date) -> Text {
  stock = offer.vintage.stock
  var parts = List<Text>()
  if not offer.wine.producer.is_empty() { parts.push(offer.wine.producer) }
  if stock.free() > 0 and stock.usual_bin() is some(bin) {
    parts.push("{stock.free()} free, next from {bin_name(book.cellar, bin)}")
  }

  open_ml = stock.dining_open_ml(offer.wine.keeps_days, today)
  if open_ml > 0 { parts.push("{milliliters(open_ml)} open") }
  parts.join(" · ")
}
