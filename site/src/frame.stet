// What surrounds every screen.
import icons { Icon }
import router

pub view Frame(children: view()) {
  live section = router.segments().first() else ""

  <div class="shell side">
    <header class="screen-only dark">
      <a class="brand" href="/list"><Icon name={icons.wine}/>"Cellar Book"</a>
      <nav aria-label="Sections">
        <a href="/list" aria-current={if @section == "list" { "page" }}>
          <Icon name={icons.scroll_text}/>"List"
        </a>
      </nav>
    </header>
    <main class="flow">children()</main>
  </div>
}
