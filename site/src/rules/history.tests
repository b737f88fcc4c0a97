import ./fixtures { day, morgon, today, vintage_of }
import ./journal { Movement }

test "the recent entries go back 90 days" {
  vintage = vintage_of(2020, 2022, 2030, 0)
  var journal = Journal()
  for on_day in ["2026-11-30", "2026-12-01", "2027-03-01"] {
    journal.note(day(on_day), vintage.id, :sold, 750)
  }

  histories = Histories(journal, today)
  expect histories.of(vintage).entries.map(it => "{it.day}") == ["2026-12-01", "2027-03-01"]
}

test "a wine was drawn on if some was served, even at a party, today or in the 90 days before" {
  wine = morgon([vintage_of(2020, 2022, 2030, 0)])
  for (on_day, movement, expected) in [
    ("2026-11-30", Movement.sold, false),
    ("2026-12-01", Movement.sold, true),
    ("2027-03-01", Movement.party, true),
    ("2027-03-01", Movement.lost, false),
    ("2027-03-02", Movement.sold, false),
  ] {
    var journal = Journal()
    journal.note(day(on_day), VintageId(2020), movement, 750)
    expect was_drawn_on(wine, Histories(journal, today), today) == expected
  }
}
