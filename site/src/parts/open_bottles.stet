// The bottles that are open now, each drawn with what is left in it.
import locale
import ../book
import ../changes
import ../forms/dialogs
import ../rules/holdings { Opened, opened_bottles }
import ../wording { milliliters }

pub view OpenBottles() {
  live open = opened_bottles(book.cellar, book.titles, bottle => bottle.left > 0)

  <section>
    <h2>"Open bottles"</h2>
    <ul class="open-bottles" tabindex="-1">
      for opened in @open key opened.id() {
        <OpenBottle opened={opened}/>
      }
    </ul>
    if @open.is_empty() {
      <p class="muted">"Nothing is open. Pouring a glass opens a bottle."</p>
    }
  </section>
}

view OpenBottle(opened: Opened) {
  live bottle = opened.bottle
  live needs_tasting = not opened.is_kept and opened.is_tired(book.today)

  <li class="wine-{opened.wine.style.name}">
    <div class="flask" aria-hidden="true">
      <div class="level" style.height="{@bottle.left * 100 / @bottle.size}%"></div>
    </div>
    <div class="account">
      <strong>{opened.title}</strong>
      <p>
        <b class="left">"{milliliters(@bottle.left)} left"</b>
        " · opened {locale.relative_date(@bottle.opened_on, book.today)}"
      </p>
      <small>
        "{@bottle.poured} poured · {@bottle.cooked} cooked · {@bottle.discarded} discarded"
      </small>
      if opened.is_kept { <p class="badge">"For the kitchen"</p> }
      if @needs_tasting {
        <p class="badge warning">"Tired, so it's for the kitchen"</p>
      }
      <div class="row">
        if @needs_tasting {
          <button
            class="small"
            aria-label="Still good: {opened.title}"
            on.click={changes.taste(opened)}
          >
            "Still good"
          </button>
        }
        <button
          class="small"
          aria-label="Use the open {opened.title}"
          on.click={dialogs.show(:vintage(opened.vintage, :draw_from(opened.position)))}
        >
          "Use…"
        </button>
        <button
          class="small ghost"
          aria-label="Discard the rest of {opened.title}"
          on.click={changes.discard_the_rest(opened)}
        >
          "Discard the rest"
        </button>
      </div>
    </div>
  </li>
}
