// Builds a wine from generated values, for the tests of the forecast and its advice.
import ./fixtures { morgon, today, vintage_of }
import ./ids { PartyId, VintageId }
import ./wine { Wine }

pub type Few = Int where 0 <= it <= 3

pub data Drawn { wait: Few, span: Few, cases: Few, reserved: Few, cooked: Few, has_year: Bool }
pub type SomeDrawn = List<Drawn> where it.size <= 6

// Cooking leaves a whole bottle, 500 ml, exactly a glass, or just under one. A vintage with no
// `cases` has only the bottle that is cooked with, if any.
pub fn wine_from(drawn: SomeDrawn, in_service: Few, case_size: Size = 1) -> Wine {
  var wine = Wine { ..morgon([]), in_service: VintageId(2000 + in_service) }
  for i, it in drawn {
    bottles = max(it.cases * case_size, min(it.cooked, 1))
    var vintage = vintage_of(2000 + i, 2025 + it.wait, 2025 + it.wait + it.span, bottles)
    if not it.has_year { vintage.year = none }
    vintage.stock.draw(:cooked, [0, 250, 630, 631][it.cooked], 3, today)
    vintage.stock.reserve(PartyId(1), min(it.reserved, vintage.stock.free()))
    wine.vintages.push(vintage)
  }

  wine
}
