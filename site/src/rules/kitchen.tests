import ../helpers { cellar_of, lay_down }
import ./fixtures { day, today }
import ./service
import ./wine { Details }

// Adds a wine with one vintage of 6 bottles.
fn add(edit cellar: Cellar, name: Str, through: Year, style: Style = :red) -> VintageId {
  _ = cellar.add_wine(Details { name, style })
  lay_down(edit cellar, 2020, (2021, through), 40, 6, on_day: day("2027-01-01"))
  VintageId(cellar.last_id)
}

fn shares_of(cellar: Cellar) -> List<Share> { shares(cellar.wines, cellar.titles(), today) }

test "ties go by title, whatever its case and accents, and only the kitchen's open bottles count" {
  var cellar = cellar_of(Details { name: "Morgon" })
  for (name, through, opened_on) in [
    ("Fixin", 2025, ""), ("Échezeaux", 2025, ""), ("chinon", 2025, ""),
    ("Volnay", 2022, "2027-02-10"), ("Pommard", 2030, "2027-02-10"),
  ] {
    id = add(edit cellar, name, through)
    service.draw(edit cellar, day("2027-01-01"), id, :cooked, 750)
    if opened_on != "" { service.open_bottle(edit cellar, day(opened_on), id) }
    service.set_kept(edit cellar, today, id, true)
  }

  anjou = add(edit cellar, "Anjou", 2022)
  for opened_on in ["2027-02-01", "2027-02-20"] {
    service.open_bottle(edit cellar, day(opened_on), anjou)
  }

  expect shares_of(cellar)[0].title == "Anjou 2020"
  service.taste(edit cellar, today, anjou, 0)
  expect shares_of(cellar).map(share => share.title)
    == ["Pommard 2020", "Volnay 2020", "Anjou 2020", "chinon 2020", "Échezeaux 2020", "Fixin 2020"]
}

test "a style's days go by all of it that was cooked in the 28 days before today" {
  var cellar = cellar_of(Details { name: "Morgon" })
  for (name, style) in [("Chinon", Style.red), ("Muscadet", Style.white)] {
    service.set_kept(edit cellar, today, add(edit cellar, name, 2030, style: style), true)
  }

  (red, rose) = (add(edit cellar, "Fleurie", 2030), add(edit cellar, "Tavel", 2030, style: :rose))
  service.draw(edit cellar, day("2027-01-31"), red, :cooked, 750)
  service.draw(edit cellar, day("2027-02-01"), red, :cooked, 750)
  service.draw(edit cellar, day("2027-02-10"), red, :poured, 750)
  service.draw(edit cellar, day("2027-02-10"), rose, :cooked, 750)
  service.draw(edit cellar, day("2027-02-28"), red, :cooked, 550)
  service.draw(edit cellar, day("2027-02-28"), red, :discarded, 200)
  service.draw(edit cellar, today, red, :cooked, 750)

  // At 1,300 ml in 28 days, 4,500 ml last for 96.9.
  expect supplies(cellar, shares_of(cellar), today)
    == [Supply { style: :white, ml: 4500, days: none }, Supply { style: :red, ml: 4500, days: 96 }]
}
