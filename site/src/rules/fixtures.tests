// Small wines and vintages for the tests of the rules.
import time { Date }
import ./ids { BinId, VintageId, WineId }
import ./outlook { Outlook }
import ./pace { Pace, Usage }
import ./stock { Count, Stock }
import ./wine { Details, DrinkingWindow, Vintage, Wine, Year }

pub const today = Date { year: 2027, month: 3, day: 1 }
pub const rack = BinId(1)

pub fn day(text: Str) -> Date { Date.parse(text) else panic("a test gave a bad date") }

// The vintage's id is its year.
pub fn vintage_of(year: Year, from: Year, through: Year, bottles: Count) -> Vintage {
  var stock = Stock(750)
  stock.receive(rack, bottles)
  Vintage { id: VintageId(year), year, window: DrinkingWindow { from, through }, price: 40, stock }
}

pub fn morgon(vintages: List<Vintage>) -> Wine {
  Wine { id: WineId(1), details: Details { name: "Morgon", glass_price: 8 }, vintages }
}

pub fn at_pace(wine: Wine, bottles_a_month: Int, on_day: Date = today) -> Outlook {
  pace = Pace { ml_a_month: bottles_a_month * 750, is_estimate: true }
  Outlook(wine, Usage { ml: 0, days: 0 }, pace, on_day)
}
