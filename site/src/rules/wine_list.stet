// Writes the wine list from what is ready, and says why each other vintage is left off it.
import time { Date }
import ./cellar { Cellar }
import ./ids { VintageId }
import ./stock { ml_for_guests, tired_in, unreserved_bottles }
import ./titles { Titles }
import ./wine { Details, Price, Vintage, Wine }

pub data Line { wine: Details, vintage: Vintage, price: Price }

// The claims read the stock's own fields, so that they share no helper with the code.
spec fn has_good_open_wine(wine: Details, vintage: Vintage, today: Date) -> Bool {
  vintage.stock.opened.sum(bottle => bottle.left)
    > tired_in(vintage.stock.opened, wine.keeps_days, today)
}

pub spec fn can_sell(vintage: Vintage, today: Date) -> Bool {
  vintage.window.from <= today.year
    and not vintage.stock.is_kept
    and unreserved_bottles(vintage.stock) > 0
}

spec fn has_bottle_to_sell(wine: Wine, today: Date) -> Bool {
  any vintage in wine.vintages { can_sell(vintage, today) }
}

pub spec fn can_pour(wine: Details, vintage: Vintage, today: Date) -> Bool {
  vintage.window.from <= today.year
    and not vintage.stock.is_kept
    and (unreserved_bottles(vintage.stock) > 0 or has_good_open_wine(wine, vintage, today))
}

spec fn has_glass_to_pour(wine: Wine, vintage: Vintage, today: Date) -> Bool {
  vintage.window.from <= today.year
    and ml_for_guests(vintage.stock, wine.details.keeps_days, today) >= wine.details.glass_size
}

spec fn is_sold_by_the_glass(wine: Wine, today: Date) -> Bool {
  wine.details.glass_price is not none
    and any vintage in wine.vintages { has_glass_to_pour(wine, vintage, today) }
}

spec fn has_vintage(wine: Wine, vintage: Vintage) -> Bool {
  any it in wine.vintages { identical(it, vintage) }
}

// The line has this wine's name, one of its vintages, and that vintage's price.
spec fn is_bottle_of(line: Line, wine: Wine) -> Bool {
  line.wine == wine.details and has_vintage(wine, line.vintage) and line.price == line.vintage.price
}

spec fn is_glass_of(line: Line, wine: Wine, today: Date) -> Bool {
  line.wine == wine.details
    and has_vintage(wine, line.vintage)
    and wine.details.glass_price == line.price
    and has_glass_to_pour(wine, line.vintage, today)
}

pub fn bottle_line(wine: Wine, today: Date) -> Line? {
  claim if result is some(line) { can_sell(line.vintage, today) and is_bottle_of(line, wine) }

  // A wine is never left off while it has a bottle to sell.
  claim if result is none {
    every vintage in wine.vintages { not can_sell(vintage, today) }
  }

  vintage = try wine.bottle_vintage(today)
  Line { wine: wine.details, price: vintage.price, vintage }
}

pub fn glass_line(wine: Wine, today: Date) -> Line? {
  claim if result is some(line) { is_glass_of(line, wine, today) }
  claim (result is not none) == is_sold_by_the_glass(wine, today)

  price = try wine.details.glass_price
  Line { wine: wine.details, vintage: try wine.glass_vintage(today), price }
}

pub fn by_the_bottle(wines: [Wine], today: Date) -> List<Line> {
  claim every line in result { can_sell(line.vintage, today) }
  claim result.size == wines.count(wine => has_bottle_to_sell(wine, today))
  claim every line in result {
    any wine in wines { is_bottle_of(line, wine) }
  }

  claim every wine in wines {
    if has_bottle_to_sell(wine, today) {
      any line in result { is_bottle_of(line, wine) }
    }
  }

  in_list_order(wines.filter_map(wine => bottle_line(wine, today)))
}

pub fn by_the_glass(wines: [Wine], today: Date) -> List<Line> {
  claim result.size == wines.count(wine => is_sold_by_the_glass(wine, today))
  claim every line in result {
    any wine in wines { is_glass_of(line, wine, today) }
  }

  claim every wine in wines {
    if is_sold_by_the_glass(wine, today) {
      any line in result { is_glass_of(line, wine, today) }
    }
  }

  in_list_order(wines.filter_map(wine => glass_line(wine, today)))
}

// Her pick needn't wait its turn, but is otherwise listed on the same terms as any bottle.
pub fn coup_de_coeur_line(cellar: Cellar, today: Date) -> Line? {
  claim if result is some(line) {
    cellar.coup_de_coeur == line.vintage.id
      and can_sell(line.vintage, today)
      and any wine in cellar.wines { is_bottle_of(line, wine) }
  }

  claim (result is not none)
    == (cellar.coup_de_coeur is some(pick)
      and cellar.vintage(pick) is some(picked)
      and can_sell(picked, today))

  id = try cellar.coup_de_coeur
  wine = try cellar.wine_of(id)
  vintage = try wine.vintage(id)
  if not vintage.is_fit_to_list(today) { return none }
  Line { wine: wine.details, price: vintage.price, vintage }
}

fn in_list_order(lines: [Line]) -> List<Line> {
  lines.sorted_by(line => (Int(line.wine.style), line.price))
}

pub table Standing | label: Str {
  listed           | "On the list"
  waiting          | "Waiting its turn"
  too_young        | "Too young"
  reserved         | "All reserved"
  last_drops       | "Last bottle open"
  kitchen          | "For the kitchen"
  awaited          | "Awaiting delivery"
  gone             | "Gone"
}

pub fn standing(wine: Wine, vintage: Vintage, pick: VintageId?, today: Date) -> Standing {
  // The coup de cœur is on the list even while it waits its turn.
  claim if pick == vintage.id and can_sell(vintage, today) { result == :listed }

  stock = vintage.stock
  if stock.is_awaited() { return :awaited }
  if stock.is_finished() { return :gone }
  if stock.is_kept { return :kitchen }
  if stock.sealed() == 0 and stock.dining_open_ml(wine.details.keeps_days, today) == 0 {
    return :kitchen
  }

  if vintage.window.maturity(today) == :too_young { return :too_young }
  if pick == vintage.id and vintage.is_fit_to_list(today) { return :listed }
  if has_its_turn(wine, vintage, today) { return :listed }
  if stock.free() > 0 { return :waiting }
  if stock.reserved() > 0 { :reserved } else { :last_drops }
}

fn has_its_turn(wine: Wine, vintage: Vintage, today: Date) -> Bool {
  bottle_line(wine, today)?.vintage.id == vintage.id
    or glass_line(wine, today)?.vintage.id == vintage.id
}

// Whether it has a bottle that would be listed if its turn had come.
pub fn waits_its_turn(wine: Wine, vintage: Vintage, today: Date) -> Bool {
  vintage.is_fit_to_list(today) and not has_its_turn(wine, vintage, today)
}

pub fn titles_with(wanted: Standing, cellar: Cellar, titles: Titles, today: Date) -> List<Text> {
  cellar.wines.flat_map(wine => {
    wine.vintages
      .filter(it => standing(wine, it, cellar.coup_de_coeur, today) == wanted)
      .map(it => titles.of_vintage(wine.details, it))
  })
}
