// The parties to come, and the bottles that are put by for them.
import icons { Icon }
import locale
import widgets/menus { Menu, MenuItem }
import ../book
import ../changes
import ../forms/dialogs
import ../frame { Frame }
import ../parts/wine_link { WineLink }
import ../rules/cellar { Party }
import ../rules/holdings { Holding, holdings }

view Parties() at "/parties" in Frame {
  <title>"Parties · Cellar Book"</title>
  <header>
    <hgroup>
      <h1>"Parties"</h1><p>"A reserved bottle can't be sold, poured or cooked with."</p>
    </hgroup>
    <button class="primary" on.click={dialogs.show(:new_party)}>
      <Icon name={icons.plus}/>"Add a party"
    </button>
  </header>
  if book.cellar.parties.is_empty() { <p class="empty">"No party is booked."</p> }
  <div class="cards parties" tabindex="-1">
    for party in book.cellar.parties.sorted_by(it => it.day) { <PartyCard party={party}/> }
  </div>
}

view PartyCard(party: Party) {
  live reserved = holdings(book.cellar, book.titles, stock => stock.held_for(party.id) > 0)

  <article class="card">
    <h2>{party.name}</h2>
    <p class="muted">
      "{locale.date(party.day, :full)} · {locale.relative_date(party.day, book.today)}"
    </p>
    if party.day < book.today {
      <p class="warning">"Its day has passed. Settle it to free what is left."</p>
    }
    <ul>
      for holding in @reserved { <Reservation party={party} holding={holding}/> }
      if @reserved.is_empty() { <li class="muted">"Nothing is reserved yet."</li> }
    </ul>
    <footer>
      <button class="small" on.click={dialogs.show(:reserve(party))}>"Reserve wine…"</button>
      <button class="small" on.click={dialogs.show(:settle(party))}>"Settle…"</button>
      <Menu class="ghost icon small end" aria-label="More for {party.name}">
        view label() { <Icon name={icons.ellipsis}/> }
        <MenuItem on.click={dialogs.show(:edit_party(party))}>"Edit the party…"</MenuItem>
        <MenuItem on.click={changes.cancel_party(party)}>"Cancel the party"</MenuItem>
      </Menu>
    </footer>
  </article>
}

view Reservation(party: Party, holding: Holding) {
  <li>
    <span class="dot wine-{holding.wine.style.name}"></span>
    <div>
      <b>"{holding.vintage.stock.held_for(party.id)} × "</b>
      <WineLink wine={holding.wine_id}>{holding.title}</WineLink>
      match holding.vintage.window.maturity(party.day) {
        :too_young => <small class="warning">"It will still be too young."</small>
        :past_its_best => <small class="warning">"It will be past its best."</small>
        :ready => {}
      }
    </div>
    <button
      class="ghost icon small end"
      aria-label="Free the {holding.title}"
      data-tip="Free these bottles"
      on.click={changes.free_bottles(party.id, holding.id, holding.title)}
    >
      <Icon name={icons.x}/>
    </button>
  </li>
}
