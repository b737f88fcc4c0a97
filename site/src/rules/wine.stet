// A wine, its vintages, and the order in which they are served.
import json { Json }
import time { Date }
import ./bottle { BottleSize, KeepDays }
import ./ids { VintageId, WineId }
import ./stock { Stock, ml_for_guests }

pub type Euros = Decimal(2)
pub type Price = Euros where 0 < it <= 100_000, "A price is above €0, and at most €100,000."
pub type Year = Int where 1800 <= it <= 2200, "Write the year in full, as in 2021."
pub type GlassSize = Int where 10 <= it <= 1000, "A glass holds from 10 to 1,000 ml."
pub type BottlesAMonth = Int where 1 <= it <= 9999, "Give from 1 to 9,999 bottles."

// The rows are in the order of the wine list's sections.
pub table Style | label: Str  | word: Str   | french: Str    | heading: Str {
  sparkling     | "Sparkling" | "sparkling" | "effervescent" | "Bulles"
  white         | "White"     | "white"     | "blanc"        | "Blancs"
  rose          | "Rosé"      | "rosé"      | "rosé"         | "Rosés"
  red           | "Red"       | "red"       | "rouge"        | "Rouges"
  sweet         | "Sweet"     | "sweet"     | "doux"         | "Vins doux"
}

pub Style is Json

// A drinking window runs from the first day of `from` to the last day of `through`.
pub data DrinkingWindow { from: Year, through: Year } where from <= through
pub DrinkingWindow is Json

// These two give day numbers, as a projection counts them.
pub fn DrinkingWindow.first_day(self) -> Int { new_years_day(@from) }
pub fn DrinkingWindow.first_day_past(self) -> Int { new_years_day(@through + 1) }

pub fn new_years_day(year: Int) -> Int { Date { year, month: 1, day: 1 }.day_number() }

pub type Maturity = too_young | ready | past_its_best

pub fn DrinkingWindow.maturity(self, day: Date) -> Maturity {
  if day.year < @from { return :too_young }
  if day.year > @through { :past_its_best } else { :ready }
}

// A wine without a year, such as most Champagne, has a vintage whose `year` is none.
pub data Vintage {
  key id: VintageId,
  year: Year?,
  window: DrinkingWindow,
  price: Price,
  stock: Stock,
}

pub Vintage is Json

pub fn Vintage.name(self) -> Text {
  if @year is some(year) { "{year}" } else { "NV" }
}

// The oldest has the lowest. One without a year comes first, as it does in the register.
pub fn Vintage.seniority(self) -> (Int, Int, Int) { (@year else 0, @window.from, Int(@id)) }

// Whether the list may have it by the bottle, leaving aside whose turn it is.
pub fn Vintage.is_fit_to_list(self, today: Date) -> Bool {
  @window.maturity(today) != :too_young and @stock.dining_bottles() > 0
}

pub const usual_size = 750

// This is what she writes down about a wine. It is listed by the glass if it has a `glass_price`.
pub data Details {
  name: Text,
  producer: Text = "",
  region: Text = "",
  style: Style = :red,
  bottle_size: BottleSize = usual_size,
  glass_size: GlassSize = 120,
  glass_price: Price? = none,
  keeps_days: KeepDays = 3,
  estimate: BottlesAMonth = 6,
}

pub Details is Json

// `in_service` is the vintage that the dining room has started on. With `prefers_estimate`, the
// forecast goes by her estimate, and not by what the book has recorded.
pub data Wine {
  key id: WineId,
  details: Details,
  vintages: List<Vintage> = [],
  in_service: VintageId? = none,
  prefers_estimate: Bool = false,
}

pub Wine is Json

pub fn Wine.vintage(self, id: VintageId) -> edit Vintage? {
  @vintages.first_where(vintage => vintage.id == id)
}

// Of the vintages that are ready, the one with the lowest turn is served. That is one whose last
// bottle is open, then the one in service, and then whichever fades first.
pub fn Wine.turn_of(self, vintage: Vintage) -> (Bool, Bool, Int, Int) {
  (vintage.stock.free() > 0, @in_service != vintage.id, vintage.window.through, vintage.year else 0)
}

pub fn Wine.has_glass_of(self, vintage: Vintage, today: Date) -> Bool {
  claim result == (ml_for_guests(vintage.stock, @details.keeps_days, today) >= @details.glass_size)

  vintage.stock.dining_ml(@details.keeps_days, today) >= @details.glass_size
}

// Returns the vintage that a guest who orders a bottle gets.
pub fn Wine.bottle_vintage(self, today: Date) -> Vintage? {
  @vintages.filter(it => it.is_fit_to_list(today)).min_by(it => @turn_of(it))
}

// Returns the vintage that a guest who orders a glass gets.
pub fn Wine.glass_vintage(self, today: Date) -> Vintage? {
  @vintages
    .filter(it => it.window.maturity(today) != :too_young and @has_glass_of(it, today))
    .min_by(it => @turn_of(it))
}

// A glass costs a fifth more than its share of the bottle, rounded up to the next 50 cents.
pub fn Wine.fair_glass_price(self, today: Date) -> Price? {
  bottle_price = (try @glass_vintage(today)).price
  halves = (bottle_price.units * @details.glass_size * 6).ceil_div(@details.bottle_size * 5 * 50)
  Price.of(Euros.units(halves * 50))
}
