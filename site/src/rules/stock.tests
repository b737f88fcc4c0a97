const monday = Date { year: 2027, month: 3, day: 1 }
const rack = BinId(1)
const fridge = BinId(2)
const wedding = PartyId(3)

fn stock_of(in_rack: Count, in_fridge: Count) -> Stock {
  var stock = Stock(750)
  stock.receive(rack, in_rack)
  stock.receive(fridge, in_fridge)
  stock
}

test "a glass finishes the open bottle before another is opened" {
  var stock = stock_of(6, 1)
  stock.draw(:poured, 720, 3, monday)
  stock.draw(:cooked, 100, 3, monday)
  expect stock.opened.map(it => (it.poured, it.cooked, it.left)) == [(720, 30, 0), (0, 70, 680)]
  expect (stock.in_bin(rack), stock.in_bin(fridge)) == (5, 0)
}

test "drawing exactly a bottle doesn't open a second" {
  var stock = stock_of(2, 0)
  stock.draw(:cooked, 750, 3, monday)
  expect stock.opened.size == 1 and stock.sealed() == 1
}

test "a party's bottles can't be sold, opened, lost or reserved again" {
  var stock = stock_of(3, 0)
  stock.reserve(wedding, 3)
  expect stock.sell(rack, 1) fails Refusal.too_few_free(0, 3)
  expect stock.open(rack, monday) fails Refusal.too_few_free(0, 3)
  expect stock.write_off(rack, 1) fails Refusal.too_few_free(0, 3)
  expect stock.reserve(PartyId(4), 1) fails Refusal.too_few_free(0, 3)
  expect stock.draw(:poured, 1, 3, monday) fails Refusal.too_little_wine(0)
  stock.release(wedding)
  stock.sell(rack, 3)
  expect stock.sold == 3 and stock.sealed() == 0
}

test "bottles move only from a bin that has them" {
  var stock = stock_of(3, 1)
  expect stock.move(fridge, rack, 2) fails Refusal.too_few_in_bin(1)
  stock.move(rack, fridge, 2)
  stock.move(rack, rack, 1)
  expect (stock.in_bin(rack), stock.in_bin(fridge)) == (1, 3)
}

test "a saved stock that doesn't add up can't be read" {
  var stock = stock_of(3, 0)
  stock.reserve(wedding, 2)
  stock.draw(:poured, 120, 3, monday)
  saved = json.encode(stock)
  expect json.try_decode<Stock>(saved) == stock
  for (sound, unsound) in [
    (`"received":3`, `"received":4`),
    (`"holds":[[3,2]]`, `"holds":[[3,3]]`),
    (`{"size":750`, `{"size":700`),
  ] {
    expect saved.contains(sound)
    expect json.try_decode<Stock>(saved.replace(sound, unsound)) is none
  }
}

// The four bottles were opened on March 1, 2, 3 and 8. On the 9th, the first was tasted.
fn with_four_open() -> (Stock, Date) {
  var stock = stock_of(5, 0)
  for day in [1, 2, 3, 8] { stock.open(rack, Date { ..monday, day }) }
  today = Date { ..monday, day: 9 }
  stock.taste(0, today)
  (stock, today)
}

test "a pour takes the oldest good bottle, and cooking takes the tired ones first" {
  for (fate, ml, left) in [
    (Fate.poured, 800, [0, 750, 750, 700, 750]),
    (Fate.poured, 1600, [0, 750, 750, 0, 650]),
    (Fate.cooked, 800, [750, 0, 700, 750, 750]),
    (Fate.cooked, 1600, [650, 0, 0, 750, 750]),
    (Fate.cooked, 3100, [0, 0, 0, 0, 650]),
  ] {
    var (stock, today) = with_four_open()
    stock.draw(fate, ml, 3, today)
    expect stock.opened.map(it => Int(it.left)) + List.filled(stock.sealed(), 750) == left
    expect stock.sealed() == Int(left[4] == 750)
  }
}

test "tired wine can't be poured, though it can be cooked or discarded" {
  var (stock, today) = with_four_open()
  for ml in [2251, 9000] {
    expect stock.draw(:poured, ml, 3, today) fails Refusal.tired(2250)
  }

  expect stock.draw_from(1, :poured, 1, 3, today) fails Refusal.tired(0)
  stock.draw_from(0, :poured, 1, 3, today)
  stock.draw_from(1, :cooked, 2, 3, today)
  stock.draw_from(2, :discarded, 3, 3, today)
  expect stock.opened.map(it => it.left) == [749, 748, 747, 750]
}

test "a kept vintage's wine can be anything but sold, poured, reserved or tasted" {
  var stock = stock_of(9, 0)
  stock.reserve(wedding, 3)
  stock.open(rack, monday)
  stock.set_kept(true)
  expect stock.sell(rack, 1) fails Refusal.kept
  expect stock.reserve(wedding, 1) fails Refusal.kept
  expect stock.draw(:poured, 1, 3, monday) fails Refusal.kept
  expect stock.draw_from(0, :poured, 1, 3, monday) fails Refusal.kept
  expect stock.taste(0, monday) fails Refusal.kept
  expect stock.settle(wedding, 4) fails Refusal.more_than_reserved(3)
  stock.open(rack, monday)
  stock.draw(:cooked, 100, 3, monday)
  stock.draw_from(1, :discarded, 50, 3, monday)
  stock.move(rack, fridge, 2)
  stock.write_off(rack, 1)
  stock.settle(wedding, 3)
  expect (stock.in_bin(rack), stock.in_bin(fridge), stock.sold, stock.open_ml()) == (3, 0, 3, 1350)
}

type Few = Int where 0 <= it <= 6
type Deed = open | taste | wait | keep(Bool) | draw(Fate)
type Steps = List<(Deed, Few)> where it.size <= 30

// In the plain model, days are counted from Monday.
data Flask { left: Int = 750, opened: Int, tasted: Int? = none }

// Takes 10 ml from the first bottle that the rules allow, and opens one if there is none.
fn sip(edit flasks: List<Flask>, fate: Fate, now: Int) {
  tired = flasks.find_where(it => it.left > 0 and now - it.opened > 3 and it.tasted != now)
  good = flasks.find_where(it => it.left > 0 and (now - it.opened <= 3 or it.tasted == now))
  chosen = if fate != :poured and tired is not none { tired } else { good }
  if chosen is none { flasks.push(Flask { opened: now }) }
  flasks[chosen else (flasks.size - 1)].left -= 10
}

test "each draw comes from the same bottles as when it is taken a sip at a time" (steps: Steps) {
  var stock = stock_of(99, 0), flasks = List<Flask>(), now = 0
  for (deed, amount) in steps {
    today = monday.plus_days(now) else panic("the calendar has room")
    match deed {
      :open => {
        stock.open(rack, today)
        flasks.push(Flask { opened: now })
      }
      :taste => if amount < flasks.size and not stock.is_kept {
        stock.taste(amount, today)
        flasks[amount].tasted = now
      }
      :wait => now += amount
      :keep(is_kept) => stock.set_kept(is_kept)
      :draw(:poured) if stock.is_kept =>
        expect stock.draw(:poured, 170, 3, today) fails Refusal.kept
      :draw(fate) => {
        stock.draw(fate, amount * 170, 3, today)
        for _ in 0..amount * 17 { sip(edit flasks, fate, now) }
      }
    }

    expect stock.opened.map(it => Int(it.left)) == flasks.map(it => it.left)
  }
}
