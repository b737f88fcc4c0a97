// The daybook's lines, as a table and as a file for a spreadsheet.
import browser
import csv
import fields
import icons { Icon }
import locale
import time { Date }
import extra/data_table { DataTable, column }
import ../book
import ../rules/cellar { Cellar }
import ../rules/holdings { holdings }
import ../rules/titles { Titles }

data Row { id: Int, day: Date, wine: Text, producer: Text, movement: Text, bottles: Int?, ml: Int }
Row is fields.Fields

fn rows_of(cellar: Cellar, titles: Titles) -> List<Row> {
  by_id = Map.of(holdings(cellar, titles, _ => true), it => (it.id, (it.title, it.wine)))
  var rows = List<Row>()
  for id, entry in reverse cellar.journal.entries {
    (title, wine) = by_id.get(entry.vintage) else panic("a vintage's entries are removed with it")
    rows.push(Row {
      id,
      day: entry.day,
      wine: title,
      producer: wine.producer,
      movement: entry.movement.label,
      bottles: if entry.movement.is_in_bottles { entry.ml / wine.bottle_size } else { none },
      ml: entry.ml,
    })
  }

  rows
}

fn spreadsheet(rows: [Row]) -> Text {
  var writer = csv.Writer.for_people(',')
  writer.write_row(["Day", "Wine", "Producer", "Movement", "Bottles", "ml"])
  for row in rows {
    bottles = row.bottles.map(count => "{count}") else ""
    writer.write_row(["{row.day}", row.wine, row.producer, row.movement, bottles, "{row.ml}"])
  }

  writer.take_text()
}

pub view Movements() {
  live columns = [
    column("day", "Day"),
    column("wine", "Wine"),
    column("producer", "Producer", cell_class: "wide-only"),
    column("movement", "Movement", filter: true),
    column("bottles", "Bottles", searchable: false),
    column("ml", "ml", searchable: false),
  ]
  live rows = rows_of(book.cellar, book.titles)
  live table = data_table.table(@rows, row => "{row.id}", @columns, default_sort: "-day")

  fn download() {
    Files.download(File([spreadsheet(@table.matching_rows())], "daybook-{book.today}.csv"))
  }

  <DataTable table={@table} label="Day by day" empty="Nothing has been recorded yet.">
    view cell(row, field) {
      match field {
        "day" => "{locale.date(row.day)}"
        "ml" => "{locale.number(row.ml)}"
        else => "{@table.cell_text(row, field)}"
      }
    }
    view buttons() {
      <button on.click={download()}><Icon name={icons.download}/>"Download CSV"</button>
    }
  </DataTable>
}
