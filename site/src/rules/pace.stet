// How fast a wine goes.
import time { Date }
import ./history { Histories, History, days_looked_back }
import ./journal { Entry }
import ./projection { days_in_month }
import ./wine { Details, Vintage, Wine }

pub const days_needed = 28

// `days` is how many days the wine was there to be served on, and `ml` is how much of it went.
pub data Usage { ml: Int, days: Int }

pub data Pace { ml_a_month: Int, is_estimate: Bool }

// Days on which there was neither a bottle to sell nor a glass open don't count, or a wine that
// nobody could order would seem slow. Nor does today, which isn't over. A vintage adds nothing for
// a day that it ended as kept.
pub fn usage(wine: Wine, histories: Histories, today: Date) -> Usage {
  var ml = 0, days = Set<Int>()
  for vintage in wine.vintages {
    history = histories.of(vintage)
    var there = days_in_stock(vintage, history, today)

    // This test is only for speed. Open wine can add no day to a vintage that has them all.
    if there.size < days_looked_back { there += days_open(wine.details, vintage, history, today) }
    for days_ago in there {
      if not history.was_kept(vintage, days_ago, today) { days.add(days_ago) }
    }

    for entry in history.entries {
      days_ago = time.days_between(entry.day, today)
      if entry.movement.sets_pace
          and days_ago >= 1
          and not history.was_kept(vintage, days_ago, today) {
        ml += entry.ml
        days.add(days_ago)
      }
    }
  }

  Usage { ml, days: days.size }
}

// Finds the evenings on which there was a bottle's worth to sell.
fn days_in_stock(vintage: Vintage, history: History, today: Date) -> List<Int> {
  stock = vintage.stock
  ml_now = stock.sealed() * stock.size + stock.open_ml()
  evenings_when(vintage, ml_now, history.entries, today, (days_ago, ml) => {
    ml / stock.size > history.reserved(vintage, days_ago, today)
  })
}

// Finds the evenings on which there was a glass of open wine, and the newest bottle hadn't been
// open for longer than the wine keeps.
fn days_open(wine: Details, vintage: Vintage, history: History, today: Date) -> List<Int> {
  // These say how many days ago each bottle was opened, leaving out those too old to matter.
  earliest = today.plus_days(-days_looked_back - wine.keeps_days) else today
  ages = vintage.stock.opened
    .filter(bottle => bottle.opened_on >= earliest)
    .map(bottle => time.days_between(bottle.opened_on, today))
    .sorted()
  if ages.is_empty() { return [] }

  // `ml` still has the bottles that were opened after that evening, as if they were full.
  draws = history.entries.filter(entry => not entry.movement.is_in_bottles)
  evenings_when(vintage, vintage.stock.open_ml(), draws, today, (days_ago, ml) => {
    opened_since = ages.partition_point(age => age < days_ago)
    ages.get(opened_since) is some(newest)
      and newest - days_ago <= wine.keeps_days
      and ml - opened_since * vintage.stock.size >= wine.glass_size
  })
}

// Winds `ml_now` back through `entries`, a day at a time, for as long as the vintage has been
// ready. `counts` is given each evening, in days ago, and the milliliters that there were then.
fn evenings_when(
  vintage: Vintage,
  ml_now: Int,
  entries: [Entry],
  today: Date,
  counts: fn(Int, Int) -> Bool,
) -> List<Int> {
  var changes = Map<Int, Int>()
  for entry in entries {
    days_ago = max(0, time.days_between(entry.day, today))
    changes.get_or_insert(days_ago, 0) += entry.movement.sign * entry.ml
  }

  days_ready = today.day_number() - vintage.window.first_day()
  var ml = ml_now, found = List<Int>()
  for days_ago in 1..=min(days_looked_back, days_ready) {
    ml -= changes.get(days_ago - 1) else 0
    if counts(days_ago, ml) { found.push(days_ago) }
  }

  found
}

// Returns none until there are enough days to go by.
pub fn Usage.ml_a_month(self) -> Int? {
  if @days < days_needed { return none }
  (@ml * days_in_month).ceil_div(@days)
}

pub fn pace_of(wine: Wine, used: Usage) -> Pace {
  if not wine.prefers_estimate and used.ml_a_month() is some(ml_a_month) {
    return Pace { ml_a_month, is_estimate: false }
  }

  Pace { ml_a_month: wine.details.estimate * wine.details.bottle_size, is_estimate: true }
}
