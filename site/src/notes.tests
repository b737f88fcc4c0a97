import messages
import ./rules/advice { pushed_vintage }
import ./rules/drawn_wines { Few, SomeDrawn, wine_from }
import ./rules/fixtures { at_pace, morgon, today, vintage_of }
import ./rules/wine { Vintage, Wine }

test "a wine with no successor is flagged from 90 days before it runs out"
    with Intl = messages.English {} {
  // At 150 ml a day, 18 bottles last for 90 days.
  var wine = morgon([vintage_of(2020, 2022, 2030, 19)])
  wine.vintages[0].stock.draw(:cooked, 749, 3, today)
  titles = Titles([wine.details])
  expect gap_notes(at_pace(wine, 6), titles) == []
  wine.vintages[0].stock.draw(:cooked, 1, 3, today)
  expect gap_notes(at_pace(wine, 6), titles).map(note => note.text)
    == ["It runs out around May 30, with no vintage to follow."]
}

// These are ready, fade by the end of 2028, and won't be finished by then.
fn at_risk(outlook: Outlook) -> List<Vintage> {
  outlook.wine.vintages.filter(it => {
    it.window.from <= 2027 <= it.window.through <= 2028 and outlook.outlasting(it.id) > 0
  })
}

// A vintage with no year is older than any that has one, and of two such, the first to be ready is.
fn age_order(vintage: Vintage) -> (Int, Int, Int) {
  (vintage.year else 0, vintage.window.from, Int(vintage.id))
}

test "an elder is never called a successor" (
  drawn: SomeDrawn,
  in_service: Few,
  bottles_a_month: Few,
) with Intl = messages.English {} {
  outlook = at_pace(wine_from(drawn, in_service, case_size: 12), bottles_a_month)
  note = glass_note(outlook, Titles([outlook.wine.details])) else return
  if note.text.contains("successor") {
    pushed = outlook.vintage(pushed_vintage(outlook) else panic("only a push has a reason"))
    expect note.title == "Morgon {pushed.name()}"
    expect at_risk(outlook).all(it => age_order(it) > age_order(pushed))
  }
}

test "she is told to serve a vintage first just when it's at risk behind bottles that keep longer" (
  drawn: SomeDrawn,
  in_service: Few,
  bottles_a_month: Few,
) with Intl = messages.English {} {
  outlook = at_pace(wine_from(drawn, in_service, case_size: 12), bottles_a_month)
  order = if outlook.runs.is_empty() {
    outlook.lots.filter(lot => lot.ready <= today.day_number()).map(lot => lot.vintage)
  } else {
    outlook.runs.map(run => run.lot.vintage)
  }

  waiting = at_risk(outlook).filter(it => {
    ahead = order[..order.find(it.id) else panic("a ready vintage has a turn")]
    ahead.any(
      id => outlook.vintage(id).stock.free() > 0
        and outlook.vintage(id).window.through > it.window.through
    )
  })

  note = glass_note(outlook, Titles([outlook.wine.details]))
  expect (note is none) == at_risk(outlook).is_empty()
  if note is none { return }
  first = waiting.min_by(it => (it.window.through, age_order(it)))
  expect note?.remedy == (first.map(it => Remedy.serve_first(it.id)) else :list_by_the_glass)

  // The button does put it on the list.
  if note?.remedy is some(:serve_first(id)) {
    expect pushed_vintage(outlook) is none
    expect Wine { ..outlook.wine, in_service: id }.bottle_vintage(today)?.id == id
  }
}
