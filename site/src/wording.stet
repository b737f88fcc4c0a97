// How the page writes amounts, prices and days.
import locale
import time { Date }
import ./rules/bottle { Fate }
import ./rules/cellar { Cellar }
import ./rules/ids { BinId }
import ./rules/journal { movement_of }
import ./rules/wine { Details, Euros, new_years_day }

pub fn euros(price: Euros) -> Text {
  locale.money(price, "EUR", decimals: if price.units % 100 == 0 { 0 } else { 2 })
}

pub fn bottles(count: Int) -> Text { count.with_noun("bottle", "bottles") }
pub fn milliliters(amount: Int) -> Text { "{locale.number(amount)} ml" }
pub fn centiliters(amount: Int) -> Text { "{locale.number(F64(amount) / 10.0)} cl" }

pub fn summary_of_draw(fate: Fate, ml: Int, title: Str) -> Text {
  "{movement_of(fate).label} {milliliters(ml)} of {title}."
}

pub fn origin(wine: Details) -> Text { joined([wine.producer, wine.region]) }

pub fn joined(parts: [Text]) -> Text { parts.filter(part => not part.is_empty()).join(" · ") }

pub fn bin_name(cellar: Cellar, id: BinId) -> Text { cellar.bin(id)?.name else "an unknown bin" }

// A projected day is only as sure as it is near, so one that's far off is given as a month.
pub fn roughly(day_number: Int, today: Date) -> Text {
  days_ahead = day_number - today.day_number()
  if days_ahead <= 0 { return "now" }
  if day_number >= new_years_day(2201) { return "after 2200" }
  day = Date.from_day_number(day_number)
  if days_ahead <= 90 { return locale.date(day, :month_and_day) }
  "{locale.date(day, :short_month)} {day.year}"
}
