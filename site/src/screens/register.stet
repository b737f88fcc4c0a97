// The register, which has a row for each wine.
import fields
import icons { Icon }
import extra/data_table { DataTable, FilterOption, column }
import ../book
import ../forms/dialogs
import ../frame { Frame }
import ../rules/ids { VintageId }
import ../rules/outlook { Outlook }
import ../rules/titles { Titles }
import ../rules/wine { Style }
import ../rules/wine_list { standing }

data Row {
  id: Int,
  name: Text,
  producer: Text,
  region: Text,
  style: Style,
  vintages: Text,
  listed: Text,
  bottles: Int,
  outlasting: Int,
}

Row is fields.Fields

fn row_of(outlook: Outlook, titles: Titles, pick: VintageId?) -> Row {
  wine = outlook.wine
  in_stock = wine.vintages.filter(vintage => not vintage.stock.is_gone())
  Row {
    id: Int(wine.id),
    name: titles.of_wine(wine.details),
    producer: wine.details.producer,
    region: wine.details.region,
    style: wine.details.style,
    vintages: in_stock.map(vintage => vintage.name()).join(", "),
    listed: in_stock
      .filter(it => standing(wine, it, pick, outlook.today) == :listed)
      .map(it => it.name())
      .join(", "),
    bottles: in_stock.sum(vintage => vintage.stock.sealed()),
    outlasting: outlook.total_outlasting(),
  }
}

view Register() at "/wines" in Frame {
  live columns = [
    column("name", "Wine", cell_class: "wrap", also_shows: ["producer"]),
    column("style", "Style", options: Style.all.map(it => FilterOption {
      value: it.name,
      label: it.label,
    })),
    column("region", "Region", filter: true),
    column("vintages", "Vintages held"),
    column("listed", "On the list"),
    column("bottles", "Bottles", searchable: false),
    column("outlasting", "Outlasting", searchable: false),
  ]
  live rows = book.outlooks.map(outlook => row_of(outlook, book.titles, book.coup_de_coeur))
  live table = data_table.table(@rows, row => "{row.id}", @columns, default_sort: "name")

  <title>"Wines · Cellar Book"</title>
  <header>
    <hgroup><h1>"Wines"</h1><p>"Open one for its vintages, deliveries and pace."</p></hgroup>
    <button class="primary" on.click={dialogs.show(:new_wine)}>
      <Icon name={icons.plus}/>"Add a wine"
    </button>
  </header>
  <DataTable table={@table} label="Wines" empty="There are no wines yet. Add the first.">
    view cell(row, field) {
      match field {
        "name" => <div>
          <a class="row-link" href="/wines/{row.id}"><strong>{row.name}</strong></a>
          <div class="muted">{row.producer}</div>
        </div>
        "style" => <span><span class="dot wine-{row.style.name}"></span>" {row.style.label}"</span>
        "outlasting" if row.outlasting > 0 => <span class="badge warning">"{row.outlasting}"</span>
        else => "{@table.cell_text(row, field)}"
      }
    }
  </DataTable>
}
