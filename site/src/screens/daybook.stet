// The records: what moved on each day, and what became of each bottle that was opened.
import widgets/tabs
import ../frame { Frame }
import ../parts/bottle_ledger { BottleLedger }
import ../parts/movements { Movements }

table Ledger | label: Str {
  movements  | "Day by day"
  bottles    | "Opened bottles"
}

view Daybook(edit show: Ledger = :movements) at "/daybook" in Frame {
  <title>"Daybook · Cellar Book"</title>
  <header>
    <hgroup>
      <h1>"Daybook"</h1><p>"Everything that came in or went out, to the milliliter."</p>
    </hgroup>
  </header>
  <tabs.Tabs
    id="ledgers"
    aria-label="Ledgers"
    items={Ledger.all}
    selected={@show}
    on.select={@show = value}
  >
    view label(ledger) { {ledger.label} }
  </tabs.Tabs>
  <tabs.Panel id="ledgers" class="stack">
    match @show {
      :movements => <Movements/>
      :bottles => <BottleLedger/>
    }
  </tabs.Panel>
}
