// What surrounds every screen.
import icons { Icon }
import router
import widgets/dialog
import widgets/tooltips
import ./book
import ./commands
import ./forms/dialogs
import ./forms/open_form { OpenForm }
import ./tapping/messages { Messages }
import ./tapping/stillness

pub view Frame(children: view()) {
  <div class="shell side" on.keydown={commands.press(event)} on.mousedown={messages.note_pointer()}>
    <header class="screen-only dark">
      <a class="brand" href="/"><Icon name={icons.wine}/>"Cellar Book"</a>
      <nav aria-label="Sections">
        <NavLink href="/" section=""><Icon name={icons.utensils}/>"Tonight"</NavLink>
        <NavLink href="/list" section="list"><Icon name={icons.scroll_text}/>"List"</NavLink>
        <NavLink href="/forecast" section="forecast">
          <Icon name={icons.chart_gantt}/>"Forecast"
        </NavLink>
        <NavLink href="/wines" section="wines"><Icon name={icons.bottle_wine}/>"Wines"</NavLink>
        <NavLink href="/bins" section="bins"><Icon name={icons.grip}/>"Bins"</NavLink>
        <NavLink href="/parties" section="parties">
          <Icon name={icons.party_popper}/>"Parties"
        </NavLink>
        <NavLink href="/daybook" section="daybook"><Icon name={icons.book_open}/>"Daybook"</NavLink>
      </nav>
      <Tools/>
    </header>
    <stillness.Main class="flow">
      <Banners/>
      children()
    </stillness.Main>
    <OpenForm/>
    <commands.WineFinder/>
    <dialog.ConfirmDialog/>
    <Messages/>
    <tooltips.Tooltips/>
  </div>
}

view NavLink(section: Str, children: view(), ...a) {
  live is_current = (router.segments().first() else "") == section

  <a aria-current={if @is_current { "page" }} ...>
    children()
  </a>
}

view Banners() {
  live leaving = router.hold_before_leaving(book.has_save_failed, "Leave without saving?")

  // Only a reload or a close loses what isn't saved, so she may go to any other screen.
  task let_her_through {
    run while @leaving.is_held

    @leaving.go_on()
  }

  if book.has_save_failed {
    <p class="alert danger screen-only" role="alert">
      "This browser couldn't save the book. Download a backup before you close it."
    </p>
  }
  if book.is_unreadable {
    <p class="alert danger screen-only" role="alert">
      "The saved book couldn't be read, so this is the sample. "
      "In the settings, you can download what was saved, and restore a backup."
    </p>
  } else if book.cellar.is_sample {
    <p class="sample screen-only">
      "This is a sample cellar, so try anything. "
      <button class="link" on.click={dialogs.show(:new_book)}>"Start my own book"</button>
    </p>
  }
}

view Tools() {
  <div class="row">
    <UndoButtons/>
    <button
      class="ghost icon end"
      aria-label="Go to a wine"
      data-tip="Go to a wine"
      on.click={commands.find_wine()}
    >
      <Icon name={icons.search}/>
    </button>
    <a
      class="button ghost icon"
      href="/settings"
      aria-label="Settings and backups"
      data-tip="Settings and backups"
    >
      <Icon name={icons.settings}/>
    </a>
  </div>
}

view UndoButtons() {
  <button
    class="ghost icon"
    aria-label="Undo the last change"
    data-tip="Undo"
    disabled={not book.history.can_undo()}
    on.click={book.undo_change()}
  >
    <Icon name={icons.undo_2}/>
  </button>
  <button
    class="ghost icon"
    aria-label="Redo"
    data-tip="Redo"
    disabled={not book.history.can_redo()}
    on.click={book.redo_change()}
  >
    <Icon name={icons.redo_2}/>
  </button>
}
