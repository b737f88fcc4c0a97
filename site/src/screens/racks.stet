// The bins, each drawn as a rack with the ends of its bottles showing.
import icons { Icon }
import ../book
import ../changes
import ../forms/dialogs
import ../frame { Frame }
import ../parts/wine_link { WineLink }
import ../rules/bins
import ../rules/cellar { Bin }
import ../rules/holdings { holdings }

view Bins() at "/bins" in Frame {
  <title>"Bins · Cellar Book"</title>
  <header>
    <hgroup>
      <h1>"Bins"</h1><p>"Where each sealed bottle lies, and where there is room for more."</p>
    </hgroup>
    <button class="primary" on.click={dialogs.show(:new_bin)}>
      <Icon name={icons.plus}/>"Add a bin"
    </button>
  </header>
  if book.cellar.bins.is_empty() {
    <p class="empty">"Add a bin for each rack, shelf or fridge that you keep wine in."</p>
  }
  <div class="racks" tabindex="-1">
    for bin in book.cellar.bins { <Rack bin={bin}/> }
  </div>
}

view Rack(bin: Bin) {
  live inside = holdings(book.cellar, book.titles, stock => stock.in_bin(bin.id) > 0)
  live count = bins.bottles_in(book.cellar, bin.id)

  <article class="card" aria-label={bin.name}>
    <header>
      <h2>{bin.name}</h2>
      <span class="muted fill">"{@count} of {bin.capacity}"</span>
      <button
        class="ghost icon small"
        aria-label="Edit {bin.name}"
        on.click={dialogs.show(:edit_bin(bin))}
      >
        <Icon name={icons.pencil}/>
      </button>
      if @count == 0 {
        <button
          class="ghost icon small"
          aria-label="Remove {bin.name}"
          on.click={changes.remove_bin(bin)}
        >
          <Icon name={icons.trash_2}/>
        </button>
      }
    </header>
    <div class="slots" aria-hidden="true">
      for holding in @inside {
        for _ in 0..holding.vintage.stock.in_bin(bin.id) {
          <i class="full wine-{holding.wine.style.name}"></i>
        }
      }
      for _ in @count..bin.capacity { <i></i> }
    </div>
    <ul>
      for holding in @inside {
        <li>
          <span class="dot wine-{holding.wine.style.name}"></span>
          <span class="title"><WineLink wine={holding.wine_id}>{holding.title}</WineLink></span>
          <b>"{holding.vintage.stock.in_bin(bin.id)}"</b>
        </li>
      }
    </ul>
  </article>
}
