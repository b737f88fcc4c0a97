import messages
import ./rules/advice { pushed_vintage }
import ./rules/fixtures { morgon, today, vintage_of }
import ./rules/pace { Pace, Usage }
import ./rules/wine { Vintage, Wine }

test "a wine with no successor is flagged from 90 days before it runs out"
    with Intl = messages.English {} {
  // At 150 ml a day, 18 bottles last for 90 days.
  pace = Pace { ml_a_month: 4500, is_estimate: true }
  var wine = morgon([vintage_of(2020, 2022, 2030, 19)])
  wine.vintages[0].stock.draw(:cooked, 749, 3, today)
  titles = Titles([wine.details])
  expect gap_notes(Outlook(wine, Usage { ml: 0, days: 0 }, pace, today), titles) == []
  wine.vintages[0].stock.draw(:cooked, 1, 3, today)
  expect gap_notes(Outlook(wine, Usage { ml: 0, days: 0 }, pace, today), titles)
      .map(note => note.text)
    == ["It runs out around May 30, with no vintage to follow."]
}

type Few = Int where 0 <= it <= 3

// A vintage with no `dozens` is down to the open wine of its last bottle.
data Drawn { wait: Few, span: Few, dozens: Few }
type SomeDrawn = List<Drawn> where it.size <= 4

fn outlook_from(drawn: SomeDrawn, in_service: Few, bottles_a_month: Few) -> Outlook {
  var wine = Wine { ..morgon([]), in_service: VintageId(2000 + in_service) }
  for i, it in drawn {
    from = [2026, 2027, 2027, 2028][it.wait]
    var vintage = vintage_of(2000 + i, from, from + it.span, max(1, 12 * it.dozens))
    if it.dozens == 0 { vintage.stock.draw(:poured, 120, 3, today) }
    wine.vintages.push(vintage)
  }

  pace = Pace { ml_a_month: bottles_a_month * 750, is_estimate: true }
  Outlook(wine, Usage { ml: 0, days: 0 }, pace, today)
}

// These are ready, fade by the end of 2028, and won't be finished by then.
fn at_risk(outlook: Outlook) -> List<Vintage> {
  outlook.wine.vintages.filter(it => {
    it.window.from <= 2027 <= it.window.through <= 2028 and outlook.outlasting(it.id) > 0
  })
}

test "an elder is never called a successor" (
  drawn: SomeDrawn,
  in_service: Few,
  bottles_a_month: Few,
) with Intl = messages.English {} {
  outlook = outlook_from(drawn, in_service, bottles_a_month)
  note = glass_note(outlook, Titles([outlook.wine.details])) else return
  if note.text.contains("successor") {
    expect at_risk(outlook).all(it => "Morgon {it.name()}" > note.title)
  }
}

test "she is told to serve a vintage first just when it's at risk behind bottles that keep longer" (
  drawn: SomeDrawn,
  in_service: Few,
  bottles_a_month: Few,
) with Intl = messages.English {} {
  outlook = outlook_from(drawn, in_service, bottles_a_month)
  order = if outlook.runs.is_empty() {
    outlook.lots.filter(lot => lot.ready <= today.day_number()).map(lot => lot.vintage)
  } else {
    outlook.runs.map(run => run.lot.vintage)
  }

  waiting = at_risk(outlook).filter(it => {
    ahead = order[..order.find(it.id) else panic("a ready vintage has a turn")]
    ahead.any(
      id => outlook.vintage(id).stock.free() > 0
        and outlook.vintage(id).window.through > it.window.through
    )
  })

  note = glass_note(outlook, Titles([outlook.wine.details]))
  expect (note is none) == at_risk(outlook).is_empty()
  if note is none { return }
  first = waiting.min_by(it => (it.window.through, it.name()))
  expect note?.remedy == (first.map(it => Remedy.serve_first(it.id)) else :list_by_the_glass)

  // The button does put it on the list.
  if note?.remedy is some(:serve_first(id)) {
    expect pushed_vintage(outlook) is none
    expect Wine { ..outlook.wine, in_service: id }.bottle_vintage(today)?.id == id
  }
}
