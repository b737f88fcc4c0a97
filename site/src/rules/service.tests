import messages
import random
import ../notes { gap_notes }
import ./cellar { VintageDetails }
import ./fixtures { day, today }
import ./outlook { outlooks }
import ./pace { Usage }
import ./parties
import ./steps {
  Few, ServiceStep, book_parties, random_steps, service_deeds, take_step, vintage_for,
}
import ./wine { Details, DrinkingWindow, Wine, Year }

fn add_vintage(edit cellar: Cellar, year: Year, through: Year) -> VintageId {
  window = DrinkingWindow { from: year, through }
  cellar.add_vintage(cellar.wines[0].id, VintageDetails { year, window, price: 40 })
}

fn cellar_with_two_small_bins() -> Cellar {
  var cellar = Cellar("Chez Nous")
  _ = cellar.add_wine(Details { name: "Morgon" })
  for name in ["A", "B"] { _ = bins.add(edit cellar, name, 12) }
  cellar
}

test "a vintage that has been started stays listed when one that fades sooner arrives" {
  var cellar = cellar_with_two_small_bins()
  bin = cellar.bins[0].id
  keeper = add_vintage(edit cellar, 2018, 2035)
  deliver(edit cellar, today, keeper, bin, 6)
  sell(edit cellar, today, keeper, bin, 1)
  fragile = add_vintage(edit cellar, 2024, 2027)
  deliver(edit cellar, today, fragile, bin, 6)
  sell(edit cellar, today, fragile, bin, 1)
  expect cellar.wines[0].bottle_vintage(today)?.id == keeper
  serve_first(edit cellar, fragile)
  expect cellar.wines[0].bottle_vintage(today)?.id == fragile
}

test "however a vintage was started, one that fades sooner waits for it" {
  var cellar = cellar_with_two_small_bins()
  bin = cellar.bins[0].id
  keeper = add_vintage(edit cellar, 2018, 2035)
  deliver(edit cellar, today, keeper, bin, 6)
  match each("poured", "opened", "poured from an open bottle") {
    "poured" => draw(edit cellar, today, keeper, :poured, 120)
    "opened" => open_bottle(edit cellar, today, keeper)
    else => {
      // The bottle was opened before this vintage was on the list.
      cellar.stock(keeper).open(bin, today)
      draw_from(edit cellar, today, keeper, 0, :poured, 120)
    }
  }

  fragile = add_vintage(edit cellar, 2024, 2027)
  deliver(edit cellar, today, fragile, bin, 6)
  expect cellar.wines[0].bottle_vintage(today)?.id == keeper
  expect outlooks(cellar, today)[0].runs.map(run => run.lot.vintage) == [keeper, fragile]
}

test "a vintage is started by opening its only free bottle too" {
  var cellar = cellar_with_two_small_bins()
  bin = cellar.bins[0].id
  keeper = add_vintage(edit cellar, 2018, 2035)
  deliver(edit cellar, today, keeper, bin, 6)
  party = parties.add(edit cellar, "Wedding", today)
  parties.reserve(edit cellar, today, party, keeper, 5)
  draw(edit cellar, today, keeper, :poured, 120)
  fragile = add_vintage(edit cellar, 2024, 2027)
  deliver(edit cellar, today, fragile, bin, 6)
  parties.cancel(edit cellar, today, party)
  expect cellar.wines[0].glass_vintage(today)?.id == keeper
  expect outlooks(cellar, today)[0].runs.map(run => run.lot.vintage) == [keeper, fragile]
}

test "a successor is in service once it sells, while its elder is still poured" {
  var cellar = cellar_with_two_small_bins()
  bin = cellar.bins[0].id
  (elder, successor) = (add_vintage(edit cellar, 2018, 2028), add_vintage(edit cellar, 2020, 2035))
  deliver(edit cellar, today, elder, bin, 1)
  deliver(edit cellar, today, successor, bin, 4)
  draw(edit cellar, today, elder, :poured, 120)
  sell(edit cellar, today, successor, bin, 1)
  draw(edit cellar, today, elder, :poured, 120)
  fragile = add_vintage(edit cellar, 2024, 2027)
  deliver(edit cellar, today, fragile, bin, 4)
  expect outlooks(cellar, today)[0].runs.map(run => run.lot.vintage) == [elder, successor, fragile]
}

test "a bin with bottles in it can't be removed or made too small" {
  var cellar = cellar_with_two_small_bins()
  bin = cellar.bins[0].id
  vintage = add_vintage(edit cellar, 2020, 2030)
  deliver(edit cellar, today, vintage, bin, 12)
  expect deliver(edit cellar, today, vintage, bin, 1) fails Refusal.no_room(0)
  expect bins.remove(edit cellar, bin) fails Refusal.bin_has_bottles(12)
  expect bins.change(edit cellar, bin, "A", 11) fails Refusal.bin_has_bottles(12)
  expect bins.change(edit cellar, bin, " b", 12) fails Refusal.bin_exists
}

test "a day counts toward the pace by how the vintage ended it, and so does tired wine" {
  var cellar = cellar_with_two_small_bins()
  id = add_vintage(edit cellar, 2020, 2030)
  deliver(edit cellar, day("2027-02-19"), id, cellar.bins[0].id, 6)
  draw(edit cellar, day("2027-02-20"), id, :poured, 120)
  set_kept(edit cellar, day("2027-02-20"), id, true)
  draw(edit cellar, day("2027-02-25"), id, :cooked, 200)
  set_kept(edit cellar, day("2027-02-25"), id, false)
  for is_kept in [true, false] { set_kept(edit cellar, day("2027-02-26"), id, is_kept) }
  draw_from(edit cellar, day("2027-02-27"), id, 0, :discarded, 30)
  for _ in 0..2 { set_kept(edit cellar, today, id, true) }

  // The days are February 19, and the 25th to the 28th.
  outlook = outlooks(cellar, today)[0]
  expect outlook.used == Usage { ml: 230, days: 5 } and outlook.was_drawn_on
}

fn noted(cellar: Cellar, id: VintageId, movements: [Movement]) -> Int {
  cellar.journal.entries
    .filter(it => it.vintage == id and movements.has(it.movement))
    .sum(it => it.ml)
}

test "the daybook always agrees with the stock, and no bin overflows" (steps: List<ServiceStep>) {
  var cellar = cellar_with_two_small_bins()
  for year in [2020, 2021] {
    id = add_vintage(edit cellar, year, 2030)
    deliver(edit cellar, today, id, cellar.bins[0].id, 4)
  }

  for step in steps {
    book_parties(edit cellar, today)
    before = copy cellar
    take_step(edit cellar, today, step) catch _ { expect cellar == before }
    expect cellar.bins.all(bin => bins.room_in(cellar, bin) >= 0)
    for vintage in cellar.wines[0].vintages {
      (id, stock) = (vintage.id, vintage.stock)
      expect noted(cellar, id, [:delivered, :found]) == stock.received * 750
      expect noted(cellar, id, [:sold, :party]) == stock.sold * 750
      expect noted(cellar, id, [:lost]) == stock.lost * 750
      expect noted(cellar, id, [:poured]) == stock.total(:poured)
      expect noted(cellar, id, [:cooked]) == stock.total(:cooked)
      expect noted(cellar, id, [:discarded]) == stock.total(:discarded)
      expect stock.reserved() == cellar.parties.sum(party => stock.held_for(party.id))
    }
  }
}

test "the vintage last served from the list is listed whenever it has a bottle to sell" (
  steps: List<ServiceStep>,
) {
  var cellar = cellar_with_two_small_bins(), started: VintageId? = none
  deliver(edit cellar, today, add_vintage(edit cellar, 2018, 2035), cellar.bins[0].id, 1)
  _ = add_vintage(edit cellar, 2024, 2027)
  for step in steps {
    book_parties(edit cellar, today)
    id = vintage_for(cellar, step)
    was_listed = cellar.wines[0].bottle_vintage(today)?.id == id
    take_step(edit cellar, today, step) catch _ { continue }
    if was_listed and step.deed is :sell | :open | :draw(_) | :draw_from(_) { started = id }
    if started is some(first)
        and cellar.stock(first).free() > 0
        and not cellar.stock(first).is_kept {
      expect cellar.wines[0].bottle_vintage(today)?.id == first
    }
  }
}

type Evening = List<ServiceStep> where it.size <= 4

// Each is the steps of one day, and how many quiet weeks come after it.
type Days = List<(Evening, Few)> where it.size <= 8

// Generated lists of evenings are mostly too short to use up a bottle.
fn busy_days(seed: u32) -> List<(Evening, Few)> {
  var rng = random.new(seed)
  List.filled_by(8, _ => {
    count = 1 + rng.below(4)
    steps: Evening = random_steps(edit rng, count, service_deeds).map(it => ServiceStep(it))
    (steps, Few(rng.below(8)))
  })
}

// Whether the wine, as it stands that evening, has a bottle's worth or a good glass open.
fn is_there_on(wine: Wine, evening: Int) -> Bool {
  wine.vintages.filter(it => not it.stock.is_kept).any(it => {
    is_fresh = it.stock.opened.last() is some(newest)
      and evening - newest.opened_on.day_number() <= wine.details.keeps_days
    it.stock.free_ml() >= 750 or (it.stock.open_ml() >= 120 and is_fresh)
  })
}

test "the pace goes by the days on which the wine was served, or was there to serve" (
  days: Days,
  seed: u32,
) {
  held = each(0, 2, 3)
  var cellar = cellar_with_two_small_bins(), on_day = today, used = List<Usage>()
  cellar.wines[0].details.keeps_days = each(3, 30)
  (elder, _) = (add_vintage(edit cellar, 2020, 2030), add_vintage(edit cellar, 2021, 2030))
  deliver(edit cellar, today, elder, cellar.bins[0].id, 3)
  parties.reserve(edit cellar, today, parties.add(edit cellar, "Wedding", today), elder, held)
  for (steps, weeks) in days + busy_days(seed) {
    var served_of = [0, 0]
    for step in steps {
      book_parties(edit cellar, today)
      take_step(edit cellar, on_day, step) catch _ { continue }
      served_of[step.vintage % 2] += step.amount * match step.deed {
        :sell => 750
        :draw(_) => 130
        :draw_from(_) => 50
        else => 0
      }
    }

    // Only a vintage that isn't kept when the evening ends goes in the diary.
    var served = 0
    for at, vintage in cellar.wines[0].vintages {
      if not vintage.stock.is_kept { served += served_of[at] }
    }

    for later in 0..=7 * weeks {
      ml = if later == 0 { served } else { 0 }
      is_there = is_there_on(cellar.wines[0], on_day.day_number() + later)
      used.push(Usage { ml, days: Int(is_there or ml > 0) })
    }

    on_day = on_day.plus_days(7 * weeks + 1) else panic("the calendar has room")
    recent = used[max(0, used.size - 90)..]
    found = outlooks(cellar, on_day)[0].used
    expect (found.ml, found.days) == (recent.sum(it => it.ml), recent.sum(it => it.days))
  }
}

test "a wine with nothing left is flagged just when some of it went today or in the last 90 days" (
  seed: u32,
) with Intl = messages.English {} {
  var cellar = cellar_with_two_small_bins(), on_day = today, last_went: Date? = none
  (elder, _) = (add_vintage(edit cellar, 2020, 2030), add_vintage(edit cellar, 2021, 2030))
  for bin in copy cellar.bins { deliver(edit cellar, today, elder, bin.id, 7) }
  for name in ["Wedding", "Wake"] {
    parties.reserve(edit cellar, today, parties.add(edit cellar, name, today), elder, 4)
  }

  for (steps, weeks) in busy_days(seed) {
    before = copy cellar.wines[0]
    for step in steps {
      book_parties(edit cellar, today)
      take_step(edit cellar, on_day, step) catch _ { continue }
    }

    for at, vintage in cellar.wines[0].vintages {
      if not vintage.stock.is_kept and went(vintage.stock) > went(before.vintages[at].stock) {
        last_went = on_day
      }
    }

    // Few runs use up the wine by themselves, so each is also seen with all its bottles reserved.
    var bare = copy cellar
    feast = parties.add(edit bare, "Feast", on_day)
    for vintage in cellar.wines[0].vintages.filter(it => not it.stock.is_kept) {
      parties.reserve(edit bare, on_day, feast, vintage.id, vintage.stock.free())
    }

    for days_later in [0, 1, 90, 91] {
      looked_on = on_day.plus_days(days_later) else panic("the calendar has room")
      is_recent = last_went is some(last) and time.days_between(last, looked_on) <= 90
      for outlook in outlooks(cellar, looked_on) + outlooks(bare, looked_on) {
        notes = gap_notes(outlook, cellar.titles()).map(it => it.text)
        expect notes.has("There is none left to serve.") == (outlook.lots.is_empty() and is_recent)
      }
    }

    on_day = on_day.plus_days(7 * weeks + 1) else panic("the calendar has room")
  }
}

// A party's bottles are among the sold ones.
fn went(stock: Stock) -> Int { stock.sold * 750 + stock.opened.sum(it => it.size - it.left) }
