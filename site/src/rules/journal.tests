import ./fixtures { day }

test "only the same day's amounts of the same vintage and movement share a line" {
  var journal = Journal()
  journal.note(day("2027-03-01"), VintageId(1), :poured, 120)
  journal.note(day("2027-03-01"), VintageId(2), :poured, 150)
  journal.note(day("2027-03-01"), VintageId(1), :cooked, 250)
  journal.note(day("2027-03-01"), VintageId(1), :poured, 120)
  journal.note(day("2027-04-01"), VintageId(1), :poured, 100)
  journal.note(day("2028-04-01"), VintageId(1), :poured, 90)
  expect journal.entries.map(entry => entry.ml) == [240, 150, 250, 100, 90]
}
