// The wine that is the kitchen's.
import icons { Icon }
import locale
import ../book
import ../forms/dialogs
import ../rules/kitchen { Share, shares, supplies }
import ../wording { milliliters }
import ./wine_link { WineLink }

pub view ForTheKitchen() {
  live all_shares = shares(book.cellar.wines, book.titles, book.today)

  if @all_shares.is_empty() { return }
  <section class="kitchen">
    <h2>"For the kitchen"</h2>
    <ul class="supplies">
      for supply in supplies(book.cellar, @all_shares, book.today) {
        <li>
          <b>"{milliliters(supply.ml)} of {supply.style.word}"</b>
          if supply.days is some(days) { ", for {days.with_noun("day", "days")}" }
        </li>
      }
    </ul>
    <ul class="shares" tabindex="-1">
      for share in @all_shares { <ShareRow share={share}/> }
    </ul>
  </section>
}

view ShareRow(share: Share) {
  <li>
    <span class="dot wine-{share.style.name}"></span>
    <div>
      <strong><WineLink wine={share.wine_id}>{share.title}</WineLink></strong>
      <small>
        if share.open_since is some(day) {
          "Opened {locale.relative_date(day, book.today)}"
        } else {
          "Best through {share.best_through}"
        }
      </small>
    </div>
    <b>{milliliters(share.ml)}</b>
    <button
      class="small"
      aria-label="Cook {share.title}"
      on.click={dialogs.show(:vintage(share.id, :draw(:cooked)))}
    >
      <Icon name={icons.cooking_pot}/>"Cook"
    </button>
  </li>
}
