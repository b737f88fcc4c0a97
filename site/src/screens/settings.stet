// Looking after the book itself: its name, its backups, and starting over.
import browser
import icons { Icon }
import json
import uploads
import widgets/dialog
import ../book
import ../forms/dialogs
import ../frame { Frame }
import ../rules/backup { read_backup }

view Settings() at "/settings" in Frame {
  <title>"Settings · Cellar Book"</title>
  <header><h1>"Settings and backups"</h1></header>
  <div class="cards">
    <article class="card stack">
      <h2>{book.cellar.bistro}</h2>
      <p class="muted">"This name heads the wine list."</p>
      <div class="row"><button on.click={dialogs.show(:rename)}>"Rename…"</button></div>
    </article>
    <Backups/>
    <Salvage key={book.is_unreadable}/>
    <article class="card stack">
      <h2>"A fresh start"</h2>
      <p class="muted">"Download a backup first if you may want this book again."</p>
      <div class="row">
        <button on.click={dialogs.show(:new_book)}>"Start an empty book…"</button>
      </div>
    </article>
  </div>
}

view Backups() {
  var is_refused = false

  fn download() {
    Files.download(File([json.encode(book.cellar)], "cellar-book-{book.today}.json"))
  }

  action restore(file: File) {
    restart if running

    found = read_backup(await Files.read_text(file) else "")
    @is_refused = found is none
    restored = found else return
    detail =
      "It has {restored.wines.size.with_noun("wine", "wines")}, and replaces all that is here."
    if await dialog.confirm("Restore the book of {restored.bistro}?", detail, accept: "Restore") {
      book.replace_with("Restored the backup.", restored)
    }
  }

  <article class="card stack">
    <h2>"Backups"</h2>
    <p class="muted">"The book is kept in this browser and nowhere else, so keep a copy."</p>
    <div class="row">
      <button class="primary" on.click={download()}><Icon name={icons.download}/>"Download"</button>
      <uploads.FileButton
        accept=".json"
        multiple={false}
        on.files={for file in value { restore(file) }}
      >
        "Restore…"
      </uploads.FileButton>
    </div>
    if @is_refused {
      <p class="alert danger" role="alert">
        "That file isn't a sound backup, so nothing was changed."
      </p>
    }
  </article>
}

view Salvage() {
  var found = book.unreadable_text()

  text = @found else return

  <article class="card stack">
    <h2>"A book that couldn't be read"</h2>
    <p class="muted">
      "Keep a copy of it, since someone may be able to mend it for you to restore."
    </p>
    <div class="row">
      <button on.click={Files.download(File([text], "cellar-book-unreadable.json"))}>
        "Download the unreadable book"
      </button>
    </div>
  </article>
}
