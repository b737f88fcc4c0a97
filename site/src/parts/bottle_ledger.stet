// Every bottle that was ever opened, with where its milliliters went.
import fields
import locale
import time { Date }
import extra/data_table { DataTable, column }
import ../book
import ../rules/holdings { Opened, opened_bottles }
import ../wording { bottles, milliliters }

data Row {
  id: Text,
  opened: Date,
  wine: Text,
  poured: Int,
  cooked: Int,
  discarded: Int,
  left: Int,
  size: Int,
}

Row is fields.Fields

fn row_of(opened: Opened) -> Row {
  bottle = opened.bottle
  Row {
    id: opened.id(),
    opened: bottle.opened_on,
    wine: opened.title,
    poured: bottle.poured,
    cooked: bottle.cooked,
    discarded: bottle.discarded,
    left: bottle.left,
    size: bottle.size,
  }
}

pub view BottleLedger() {
  live columns = [
    column("opened", "Opened"),
    column("wine", "Wine"),
    column("poured", "Poured", searchable: false),
    column("cooked", "Cooked", searchable: false),
    column("discarded", "Discarded", searchable: false),
    column("left", "Left", searchable: false),
    column("size", "Bottle, ml", searchable: false),
  ]
  live rows = opened_bottles(book.cellar, book.titles, _ => true).map(row_of).reversed()
  live table = data_table.table(@rows, row => row.id, @columns, default_sort: "-opened")
  live matching = @table.matching_rows()

  <dl class="stats">
    <div><dt>"Poured"</dt><dd>{milliliters(@matching.sum(row => row.poured))}</dd></div>
    <div><dt>"Cooked"</dt><dd>{milliliters(@matching.sum(row => row.cooked))}</dd></div>
    <div><dt>"Discarded"</dt><dd>{milliliters(@matching.sum(row => row.discarded))}</dd></div>
    <div><dt>"Left"</dt><dd>{milliliters(@matching.sum(row => row.left))}</dd></div>
    <div>
      <dt>"From {bottles(@matching.size)}"</dt>
      <dd>{milliliters(@matching.sum(row => row.size))}</dd>
    </div>
  </dl>
  <DataTable table={@table} label="Opened bottles" empty="No bottle has been opened yet.">
    view cell(row, field) {
      if field == "opened" { {locale.date(row.opened)} } else { {@table.cell_text(row, field)} }
    }
  </DataTable>
}
