// One wine, with its vintages.
import icons { Icon }
import router
import widgets/dialog
import ../book
import ../forms/dialogs
import ../frame { Frame }
import ../parts/advice { Advice }
import ../parts/vintage_card { VintageCard }
import ../parts/wine_forecast { WineForecast }
import ../rules/cellar { check_can_remove_wine }
import ../rules/ids { WineId }
import ../rules/wine { Wine }
import ../wording { centiliters, joined, origin }

view WinePage(id: Int) at "/wines/{id}" in Frame {
  if book.outlooks.first_where(it => it.wine.id == WineId(id)) is some(outlook) {
    wine = outlook.wine
    <title>"{book.titles.of_wine(wine.details)} · Cellar Book"</title>
    <Heading wine={wine}/>
    if wine.vintages.is_empty() {
      <p class="empty">"Add a vintage, with its drinking window and its bottles."</p>
    }
    <Vintages key={wine.id} wine={wine}/>
    if not outlook.lots.is_empty() { <WineForecast outlook={outlook}/> }
    if outlook.has_run_out() { <Advice outlooks={[outlook]}/> }
  } else {
    <title>"Not found · Cellar Book"</title>
    <h1>"That wine isn't in the book"</h1>
    <p><a href="/wines">"See all the wines"</a></p>
  }
}

view Vintages(wine: Wine) {
  live current = wine.vintages.filter(it => not it.stock.is_finished())
  live finished = wine.vintages.filter(it => it.stock.is_finished())

  <div class="stack" tabindex="-1">
    if not @current.is_empty() {
      <div class="cards">
        for vintage in @current { <VintageCard wine={wine} vintage={vintage}/> }
      </div>
    }
    if not @finished.is_empty() {
      <details>
        <summary>"Finished ({@finished.size})"</summary>
        <div class="cards">
          for vintage in @finished { <VintageCard wine={wine} vintage={vintage}/> }
        </div>
      </details>
    }
  </div>
}

view Heading(wine: Wine) {
  live facts = [
    origin(wine.details),
    "{wine.details.style.label}, {centiliters(wine.details.bottle_size)}",
  ]

  action remove() {
    skip if running

    check_can_remove_wine(wine) catch refusal { return book.show_refusal(refusal) }
    (id, name) = (wine.id, book.titles.of_wine(wine.details))
    detail = "All its vintages, reservations and lines in the daybook go with it."
    if await dialog.confirm("Remove {name}?", detail, accept: "Remove", is_destructive: true) {
      book.remove_wine("Removed {name}.", id) catch refusal { return book.show_refusal(refusal) }
      router.replace("/wines")
    }
  }

  <header>
    <hgroup>
      <h1>{wine.details.name}</h1>
      <p>{joined(@facts)}</p>
    </hgroup>
    <div class="row">
      <button
        class="ghost icon"
        aria-label="Remove the wine"
        data-tip="Remove the wine"
        on.click={remove()}
      >
        <Icon name={icons.trash_2}/>
      </button>
      <button on.click={dialogs.show(:edit_wine(wine.id, wine.details))}>"Edit"</button>
      <button class="primary" on.click={dialogs.show(:new_vintage(wine.id))}>
        <Icon name={icons.plus}/>"Add a vintage"
      </button>
    </div>
  </header>
}
