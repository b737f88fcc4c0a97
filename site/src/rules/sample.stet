// A cellar to look around in on a first visit, made by playing out three months of service.
import time { Date }
import ./bins
import ./cellar { Cellar, VintageDetails }
import ./ids { VintageId, WineId }
import ./parties
import ./sample_wines { SampleWine, sample_wines }
import ./service
import ./stock { Count }
import ./wine { DrinkingWindow, Vintage, Year }

const days_played = 90

pub fn sample_cellar(today: Date) -> Cellar {
  play_out(today) catch refusal { panic("the sample was refused: {refusal.message()}") }
}

fn play_out(today: Date) -> Cellar {
  var cellar = Cellar { ..Cellar("Le Petit Zinc"), is_sample: true }
  for rack in ["A", "B", "C", "D"] {
    for shelf in 1..=3 { _ = bins.add(edit cellar, "{rack}{shelf}", 60) }
  }

  samples = sample_wines()
  ids = samples.map(sample => lay_down(edit cellar, sample, today))
  for turn in 0..days_played {
    day = days_after(today, turn - days_played)
    for i, sample in samples { serve(edit cellar, ids[i], sample, day, turn + 7 * i) }
  }

  for edit bin in cellar.bins { bin.capacity = 48 }
  plan_party(edit cellar, "Mme Lenoir's 70th birthday", today, 12, [(0, 8), (9, 6)])
  plan_party(edit cellar, "The bookbinders' dinner", today, 33, [(3, 4), (5, 6)])
  cellar
}

fn days_after(day: Date, days: Int) -> Date {
  day.plus_days(days) else panic("the clock is at the end of the calendar")
}

fn lay_down(edit cellar: Cellar, sample: SampleWine, today: Date) -> WineId {
  wine = cellar.add_wine(sample.details)
  for vintage in sample.vintages {
    id = cellar.add_vintage(wine, VintageDetails {
      year: vintage.year.map(years => Year(today.year + years)),
      window: DrinkingWindow {
        from: today.year + vintage.from,
        through: today.year + vintage.through,
      },
      price: vintage.price,
    })

    bin = cellar.bins.first_where(it => it.name == vintage.bin)?.id
      else panic("there's no such bin")
    first_day = days_after(today, -days_played)
    service.deliver(edit cellar, first_day, id, bin, vintage.bottles)
    if vintage.is_kept { service.set_kept(edit cellar, first_day, id, true) }
  }

  wine
}

// Spreads `times` evenly over the days that are played.
fn is_due(times: Int, turn: Int) -> Bool {
  (turn + 1) * times / days_played > turn * times / days_played
}

fn serve(edit cellar: Cellar, id: WineId, sample: SampleWine, day: Date, turn: Int) {
  taste_what_is_open(edit cellar, id, day)
  if is_due(sample.sales, turn) and cellar.wine(id)?.bottle_vintage(day) is some(vintage) {
    bin = vintage.stock.usual_bin() else panic("a listed vintage is in some bin")
    service.sell(edit cellar, day, vintage.id, bin, 1)
  }

  if is_due(sample.glasses, turn) and cellar.wine(id)?.glass_vintage(day) is some(vintage) {
    service.draw(edit cellar, day, vintage.id, :poured, sample.details.glass_size)
    discard_dregs(edit cellar, vintage.id, day)
  }

  if is_due(sample.ladles, turn) and cooking_vintage(cellar, id, day) is some(vintage) {
    service.draw(edit cellar, day, vintage.id, :cooked, min(200, vintage.stock.free_ml()))
    discard_dregs(edit cellar, vintage.id, day)
  }
}

fn cooking_vintage(cellar: Cellar, id: WineId, day: Date) -> Vintage? {
  wine = try cellar.wine(id)
  kept = wine.vintages.first_where(it => it.stock.is_kept) else return wine.glass_vintage(day)
  kept
}

// Each open bottle has been found good until now, so that only today's tasting is still to do.
fn taste_what_is_open(edit cellar: Cellar, id: WineId, day: Date) {
  wine = copy cellar.wine(id) else panic("the wine has been laid down")
  for vintage in wine.vintages {
    if vintage.stock.is_kept { continue }
    for position, bottle in vintage.stock.opened {
      if bottle.left > 0 and bottle.is_tired(wine.details.keeps_days, day) {
        service.taste(edit cellar, day, vintage.id, position)
      }
    }
  }
}

fn discard_dregs(edit cellar: Cellar, id: VintageId, day: Date) {
  left = cellar.stock(id).open_ml()
  if left < 120 { service.draw(edit cellar, day, id, :discarded, left) }
}

// Each wish is a wine's place in the sample, and a number of bottles of its oldest vintage.
fn plan_party(
  edit cellar: Cellar,
  name: Str,
  today: Date,
  days_ahead: Int,
  wishes: [(Int, Count)],
) {
  party = parties.add(edit cellar, name, days_after(today, days_ahead))
  for (wine, bottles) in wishes {
    id = cellar.wines[wine].vintages[0].id
    parties.reserve(edit cellar, today, party, id, min(bottles, cellar.stock(id).free()))
  }
}
