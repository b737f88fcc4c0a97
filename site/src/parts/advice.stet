// The forecast's warnings, and what to do about them.
import icons { Icon }
import ../book
import ../changes
import ../notes { Note, fading_notes, gap_notes, glass_note }
import ../rules/outlook { Outlook }
import ../rules/wine { Wine }
import ../wording { euros }
import ./wine_link { WineLink }

pub view Advice(outlooks: [Outlook]) {
  <div class="advice">
    <section class="fading">
      <h2><Icon name={icons.hourglass}/>"Outlasting their best"</h2>
      <Notes
        notes={outlooks.flat_map(it => fading_notes(it, book.titles))}
        if_none="No bottle is set to outlast its best years."
      />
    </section>
    <section class="glasses">
      <h2><Icon name={icons.wine}/>"Pour by the glass"</h2>
      <Notes
        notes={outlooks.filter_map(it => glass_note(it, book.titles))}
        if_none="Nothing needs pushing for now."
      />
    </section>
    <section class="gaps">
      <h2><Icon name={icons.unlink}/>"Gaps"</h2>
      <Notes
        notes={outlooks.flat_map(it => gap_notes(it, book.titles))}
        if_none="There is no gap in sight."
      />
    </section>
  </div>
}

view Notes(notes: [Note], if_none: Str) {
  if notes.is_empty() { <p class="muted">{if_none}</p> }
  <ul>
    for i, note in notes.sorted_by(it => it.due) key i {
      <li>
        <strong><WineLink wine={note.wine}>{note.title}</WineLink></strong>
        <p>{note.text}</p>
        <RemedyButton note={note}/>
      </li>
    }
  </ul>
}

// The keys keep a double click from pressing the button of the note that moves up.
view RemedyButton(note: Note) {
  remedy = note.remedy else return

  match remedy {
    :keep_for_the_kitchen(id) => <button
      key={id}
      class="small"
      aria-label="Keep it for the kitchen: {note.title}"
      on.click={changes.keep_for_the_kitchen(id, note.title)}
    >
      "Keep it for the kitchen"
    </button>
    :serve_first(id) => <button
      key={id}
      class="small"
      aria-label="Serve this vintage first: {note.title}"
      on.click={changes.serve_first(id, note.title)}
    >
      "Serve this vintage first"
    </button>
    :list_by_the_glass => if book.cellar.wine(note.wine) is some(wine) {
      <ListByTheGlass wine={wine}/>
    }
  }
}

view ListByTheGlass(wine: Wine) {
  live price = wine.fair_glass_price(book.today)

  if wine.details.glass_price is some(listed) {
    <span class="badge success">"Listed at {euros(listed)} a glass"</span>
  } else if @price is some(fair) {
    <button class="small" on.click={changes.list_by_the_glass(wine, fair)}>
      "List it at {euros(fair)} a glass"
    </button>
  }
}
