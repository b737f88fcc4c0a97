const monday = Date { year: 2027, month: 3, day: 1 }

test "a bottle gives what it has and no more" {
  var bottle = Bottle(750, monday)
  expect bottle.draw(:poured, 480) == 480
  expect bottle.draw(:cooked, 200) == 200
  expect bottle.draw(:discarded, 500) == 70
  expect (bottle.poured, bottle.cooked, bottle.discarded, bottle.left) == (480, 200, 70, 0)
}

test "a saved bottle that doesn't add up can't be read" {
  saved = `{"opened_on":"2027-03-01","size":750,"poured":120,"left":630}`
  expect json.try_decode<Bottle>(saved) is not none
  expect json.try_decode<Bottle>(saved.replace("630", "600")) is none
}

test "a bottle is tired after the days that it keeps, except on a day when it was tasted" {
  var bottle = Bottle(750, monday)
  days = List.filled_by(7, i => Date { ..monday, day: 1 + i })
  expect days.filter(it => bottle.is_tired(3, it)).map(it => it.day) == [5, 6, 7]
  bottle.taste(days[5])
  expect days.filter(it => bottle.is_tired(3, it)).map(it => it.day) == [5, 7]
  expect days.filter(it => bottle.is_tired(1, it)).map(it => it.day) == [3, 4, 5, 7]
}
