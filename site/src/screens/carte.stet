// The wine list as the guests see it, with a note beside it of what was left off.
import icons { Icon }
import locale
import ../book
import ../frame { Frame }
import ../rules/wine { Style }
import ../rules/wine_list {
  Line, Standing, by_the_bottle, by_the_glass, coup_de_coeur_line, titles_with,
}
import ../wording { centiliters, euros, origin }

view WineList() at "/list" in Frame {
  <title>"Wine list · Cellar Book"</title>
  <header class="screen-only">
    <hgroup>
      <h1>"Wine list"</h1>
      <p>"It writes itself from what is ready."</p>
    </hgroup>
    <button class="primary" on.click={Window.print()}><Icon name={icons.printer}/>"Print"</button>
  </header>
  <div class="desk"><Carte/><LeftOff/></div>
}

view Carte() {
  live glasses = by_the_glass(book.cellar.wines, book.today)
  live bottles = by_the_bottle(book.cellar.wines, book.today)

  <article class="carte light" aria-label="Carte des vins" lang="fr">
    <header>
      <h2>{book.cellar.bistro}</h2>
      <p>"Carte des vins"</p>
    </header>
    if coup_de_coeur_line(book.cellar, book.today) is some(line) {
      <Section heading="Coup de cœur" lines={[line]} kind={:pick}/>
    }
    <Section heading="Au verre" lines={@glasses} kind={:glasses}/>
    for style in Style.all {
      lines = @bottles.filter(line => line.wine.style == style)
      <Section heading={style.heading} lines={lines} kind={:one_style}/>
    }
    if @glasses.is_empty() and @bottles.is_empty() {
      <p class="empty" lang="en">"No wine is ready to serve yet."</p>
    }
    <footer>"Prix nets, service compris · {locale.date(book.today, :long)}"</footer>
  </article>
}

type SectionKind = pick | glasses | one_style

view Section(heading: Str, lines: [Line], kind: SectionKind) {
  if lines.is_empty() { return }
  <section aria-label={heading} class.framed={kind == :pick}>
    <h3>{heading}</h3>
    <ul>
      for line in lines key line.vintage.id {
        measure = if kind == :glasses { line.wine.glass_size } else { line.wine.bottle_size }
        name = if kind == :one_style {
          "{line.wine.name} {line.vintage.name()}"
        } else {
          book.titles.for_guests(line.wine, line.vintage)
        }

        <li>
          <span class="name">{name}</span>
          <span class="measure">{centiliters(measure)}</span>
          <span class="price">{euros(line.price)}</span>
          <span class="origin">{origin(line.wine)}</span>
        </li>
      }
    </ul>
  </section>
}

view LeftOff() {
  <aside class="screen-only">
    <h2>"Left off, and why"</h2>
    <p class="muted">"This part is for you, and isn't printed."</p>
    for standing in Standing.all if standing != :listed {
      titles = titles_with(standing, book.cellar, book.titles, book.today)
      if titles.is_empty() { continue }
      if standing == :gone {
        <details>
          <summary>"{standing.label} ({titles.size})"</summary>
          <LeftOffList standing={standing} titles={titles}/>
        </details>
      } else {
        <h3>{standing.label}</h3>
        <LeftOffList standing={standing} titles={titles}/>
      }
    }
  </aside>
}

view LeftOffList(standing: Standing, titles: [Text]) {
  <ul aria-label={standing.label}>
    for i, title in titles key i { <li>{title}</li> }
  </ul>
}
