// How the page writes amounts, prices and days.
import locale
import ./rules/cellar { Cellar }
import ./rules/ids { BinId }
import ./rules/wine { Details, Euros }

pub fn euros(price: Euros) -> Text {
  locale.money(price, "EUR", decimals: if price.units % 100 == 0 { 0 } else { 2 })
}

pub fn bottles(count: Int) -> Text { count.with_noun("bottle", "bottles") }
pub fn milliliters(amount: Int) -> Text { "{locale.number(amount)} ml" }
pub fn centiliters(amount: Int) -> Text { "{locale.number(F64(amount) / 10.0)} cl" }

pub fn origin(wine: Details) -> Text {
  [wine.producer, wine.region].filter(part => not part.is_empty()).join(" · ")
}

pub fn bin_name(cellar: Cellar, id: BinId) -> Text { cellar.bin(id)?.name else "an unknown bin" }
