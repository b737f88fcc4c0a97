const monday = Date { year: 2027, month: 3, day: 1 }
const rack = BinId(1)
const fridge = BinId(2)
const wedding = PartyId(3)

fn stock_of(in_rack: Count, in_fridge: Count) -> Stock {
  var stock = Stock(750)
  stock.receive(rack, in_rack)
  stock.receive(fridge, in_fridge)
  stock
}

test "a glass finishes the open bottle before another is opened" {
  var stock = stock_of(6, 1)
  stock.draw(:poured, 720, monday)
  stock.draw(:cooked, 100, monday)
  expect stock.opened.map(it => (it.poured, it.cooked, it.left)) == [(720, 30, 0), (0, 70, 680)]
  expect (stock.in_bin(rack), stock.in_bin(fridge)) == (5, 0)
}

test "drawing exactly a bottle doesn't open a second" {
  var stock = stock_of(2, 0)
  stock.draw(:cooked, 750, monday)
  expect stock.opened.size == 1 and stock.sealed() == 1
}

test "a party's bottles can't be sold, opened, lost or reserved again" {
  var stock = stock_of(3, 0)
  stock.reserve(wedding, 3)
  expect stock.sell(rack, 1) fails Refusal.too_few_free(0, 3)
  expect stock.open(rack, monday) fails Refusal.too_few_free(0, 3)
  expect stock.write_off(rack, 1) fails Refusal.too_few_free(0, 3)
  expect stock.reserve(PartyId(4), 1) fails Refusal.too_few_free(0, 3)
  expect stock.draw(:poured, 1, monday) fails Refusal.too_little_wine(0)
  stock.release(wedding)
  stock.sell(rack, 3)
  expect stock.sold == 3 and stock.sealed() == 0
}

test "bottles move only from a bin that has them" {
  var stock = stock_of(3, 1)
  expect stock.move(fridge, rack, 2) fails Refusal.too_few_in_bin(1)
  stock.move(rack, fridge, 2)
  stock.move(rack, rack, 1)
  expect (stock.in_bin(rack), stock.in_bin(fridge)) == (1, 3)
}

test "a saved stock that doesn't add up can't be read" {
  var stock = stock_of(3, 0)
  stock.reserve(wedding, 2)
  stock.draw(:poured, 120, monday)
  saved = json.encode(stock)
  expect json.try_decode<Stock>(saved) == stock
  for (sound, unsound) in [
    (`"received":3`, `"received":4`),
    (`"holds":[[3,2]]`, `"holds":[[3,3]]`),
    (`{"size":750`, `{"size":700`),
  ] {
    expect saved.contains(sound)
    expect json.try_decode<Stock>(saved.replace(sound, unsound)) is none
  }
}
