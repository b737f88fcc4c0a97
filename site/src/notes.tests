import messages
import ./rules/fixtures { morgon, today, vintage_of }
import ./rules/pace { Pace, Usage }

test "a wine with no successor is flagged from 90 days before it runs out"
    with Intl = messages.English {} {
  // At 150 ml a day, 18 bottles last for 90 days.
  pace = Pace { ml_a_month: 4500, is_estimate: true }
  var wine = morgon([vintage_of(2020, 2022, 2030, 19)])
  wine.vintages[0].stock.draw(:cooked, 749, 3, today)
  titles = Titles([wine.details])
  expect gap_notes(Outlook(wine, Usage { ml: 0, days: 0 }, pace, today), titles) == []
  wine.vintages[0].stock.draw(:cooked, 1, 3, today)
  expect gap_notes(Outlook(wine, Usage { ml: 0, days: 0 }, pace, today), titles)
      .map(note => note.text)
    == ["It runs out around May 30, with no vintage to follow."]
}
