// A wine's name, as a link to its page.
import ../rules/ids { WineId }

pub view WineLink(wine: WineId, children: view()) {
  <a href="/wines/{Int(wine)}">children()</a>
}
