// A chart of when each vintage is served, against its drinking window.
import locale
import ../book
import ../rules/chart { Lane, Scale, Span, lanes, marks }
import ../rules/outlook { Outlook }
import ../wording { roughly }
import ./wine_link { WineLink }

// Every timeline looks as far ahead as she last chose.
var years = 3

pub view Timeline(outlooks: [Outlook], shows_names: Bool = true) {
  live scale = Scale(book.today, @years)

  <section class="timeline" class.named={shows_names} aria-label="Timeline">
    <header>
      <Legend/>
      <div class="segmented" role="group" aria-label="How far ahead">
        for choice in [1, 3, 5, 10, 20] {
          <button aria-pressed={@years == choice} on.click={@years = choice}>"{choice} yr"</button>
        }
      </div>
    </header>
    <div class="chart">
      <div class="marks" aria-hidden="true">
        for mark in marks(book.today, @years) key mark.day_number() {
          <div style.left="{@scale.percent(mark.day_number())}%">
            <span>
              if mark.month == 1 { "{mark.year}" } else { {locale.date(mark, :short_month)} }
            </span>
          </div>
        }
      </div>
      for outlook in outlooks key outlook.wine.id {
        (title, style) = (book.titles.of_wine(outlook.wine.details), outlook.wine.details.style)
        <div class="wine wine-{style.name}" role="group" aria-label={title}>
          if shows_names {
            <strong class="name"><WineLink wine={outlook.wine.id}>{title}</WineLink></strong>
          }
          <div>
            for lane in lanes(outlook, @scale) { <VintageLane outlook={outlook} lane={lane}/> }
          </div>
        </div>
      }
    </div>
  </section>
}

view Legend() {
  <ul class="legend wine-red">
    <li><i class="window"></i>"Best years"</li>
    <li><i class="in-time"></i>"Being served"</li>
    <li><i class="too-late"></i>"Served past its best"</li>
    <li><i class="gap"></i>"Nothing to serve"</li>
  </ul>
}

view VintageLane(outlook: Outlook, lane: Lane) {
  <div class="lane">
    <span class="year">{outlook.vintage(lane.vintage).name()}</span>
    <div class="track">
      <Bar span={lane.window} class="window"/>
      <Bar span={lane.gap} class="gap"/>
      <Bar span={lane.in_time} class="in-time"/>
      <Bar span={lane.too_late} class="too-late"/>
    </div>
    <span class="dates">
      if lane.run is some(run) {
        "{roughly(run.from, book.today)} – {roughly(run.until, book.today)}"
      } else {
        "not selling"
      }
    </span>
  </div>
}

view Bar(span: Span?, ...i) {
  shown = span else return
  <i style.left="{shown.left}%" style.width="{shown.width}%" ...></i>
}
