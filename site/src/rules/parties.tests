import ../helpers { small_cellar }
import ./fixtures { today }

test "if one vintage's figure is too high, none of the party is settled" {
  var cellar = small_cellar()
  party = cellar.parties[0].id
  (morgon, pauillac) = (cellar.wines[0].vintages[0].id, cellar.wines[2].vintages[0].id)
  reserve(edit cellar, today, party, morgon, 2)
  before = copy cellar
  drunk = Map.of([(morgon, Count(2)), (pauillac, Count(7))], pair => pair)
  expect settle(edit cellar, today, party, drunk) fails Refusal.more_than_reserved(6)
  expect cellar == before
}
