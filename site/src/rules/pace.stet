// How fast a wine goes.
import time { Date }
import ./journal { Entry, FormerHold, FormerKeeping, Journal }
import ./projection { days_in_month }
import ./wine { Details, Vintage, Wine }

pub const days_looked_back = 90
pub const days_needed = 28

// `days` is how many days the wine was there to be served on, and `ml` is how much of it went.
// `was_drawn_on` says whether any went at all, counting today and parties, which the pace doesn't.
pub data Usage { ml: Int, days: Int, was_drawn_on: Bool = false }

pub data Pace { ml_a_month: Int, is_estimate: Bool }

pub fn recent_entries(journal: Journal, today: Date) -> List<Entry> {
  first_day = today.plus_days(-days_looked_back) else today
  journal.entries.filter(entry => entry.day >= first_day)
}

// Days on which there was neither a bottle to sell nor a glass open don't count, or a wine that
// nobody could order would seem slow. Nor does today, which isn't over. A vintage adds nothing for
// a day that it ended as kept.
pub fn usage(wine: Wine, recent: [Entry], journal: Journal, today: Date) -> Usage {
  var ml = 0, days = Set<Int>(), was_drawn_on = false
  for vintage in wine.vintages {
    entries = recent.filter(entry => entry.vintage == vintage.id)
    holds = journal.former_holds.filter(hold => hold.vintage == vintage.id)
    keepings = journal.former_keepings.filter(keeping => keeping.vintage == vintage.id)
    var there = days_in_stock(vintage, entries, holds, today)
    if there.size < days_looked_back { there += days_open(wine.details, vintage, entries, today) }
    for days_ago in there {
      if not ended_as_kept(vintage, keepings, days_ago, today) { days.add(days_ago) }
    }

    for entry in entries {
      days_ago = time.days_between(entry.day, today)
      if ended_as_kept(vintage, keepings, days_ago, today) { continue }
      if entry.movement.sets_pace and 1 <= days_ago <= days_looked_back {
        ml += entry.ml
        days.add(days_ago)
      }

      if (entry.movement.sets_pace or entry.movement == :party)
          and 0 <= days_ago <= days_looked_back {
        was_drawn_on = true
      }
    }
  }

  Usage { ml, days: days.size, was_drawn_on }
}

fn ended_as_kept(vintage: Vintage, keepings: [FormerKeeping], days_ago: Int, today: Date) -> Bool {
  next_change = keepings.first_where(keeping => time.days_between(keeping.day, today) < days_ago)
  next_change?.was_kept else vintage.stock.is_kept
}

// Winds the stock back a day at a time, to find the evenings on which there was a bottle to sell.
fn days_in_stock(
  vintage: Vintage,
  entries: [Entry],
  holds: [FormerHold],
  today: Date,
) -> List<Int> {
  var changes = Map<Int, Int>()
  for entry in entries {
    days_ago = max(0, time.days_between(entry.day, today))
    changes.get_or_insert(days_ago, 0) += entry.movement.sign * entry.ml
  }

  days_ready = today.day_number() - vintage.window.first_day()
  var held = vintage.stock.sealed() * vintage.stock.size + vintage.stock.open_ml()
  var found = List<Int>()
  for days_ago in 1..=min(days_looked_back, days_ready) {
    held -= changes.get(days_ago - 1) else 0
    next_change = holds.first_where(hold => time.days_between(hold.day, today) < days_ago)
    reserved = next_change?.bottles else vintage.stock.reserved()
    if held / vintage.stock.size > reserved { found.push(days_ago) }
  }

  found
}

// Winds the open wine back likewise, to find the evenings on which there was a glass of it, and the
// newest bottle hadn't been open for longer than the wine keeps.
fn days_open(wine: Details, vintage: Vintage, entries: [Entry], today: Date) -> List<Int> {
  var drawn = Map<Int, Int>()
  for entry in entries.filter(it => not it.movement.is_in_bottles) {
    drawn.get_or_insert(max(0, time.days_between(entry.day, today)), 0) += entry.ml
  }

  // These say how many days ago each bottle was opened, leaving out those too old to matter.
  earliest = today.plus_days(-days_looked_back - wine.keeps_days) else today
  ages = vintage.stock.opened
    .filter(bottle => bottle.opened_on >= earliest)
    .map(bottle => time.days_between(bottle.opened_on, today))
    .sorted()

  days_ready = today.day_number() - vintage.window.first_day()

  // `open_ml` still has the bottles that were opened after each evening, as if they were full.
  var open_ml = vintage.stock.open_ml(), found = List<Int>()
  for days_ago in 1..=min(days_looked_back, days_ready) {
    open_ml += drawn.get(days_ago - 1) else 0
    opened_since = ages.partition_point(age => age < days_ago)
    newest = ages.get(opened_since) else break
    if open_ml - opened_since * vintage.stock.size >= wine.glass_size
        and newest - days_ago <= wine.keeps_days {
      found.push(days_ago)
    }
  }

  found
}

// Returns none until there are enough days to go by.
pub fn Usage.ml_a_month(self) -> Int? {
  if @days < days_needed { return none }
  (@ml * days_in_month).ceil_div(@days)
}

pub fn pace_of(wine: Wine, used: Usage) -> Pace {
  if not wine.prefers_estimate and used.ml_a_month() is some(ml_a_month) {
    return Pace { ml_a_month, is_estimate: false }
  }

  Pace { ml_a_month: wine.details.estimate * wine.details.bottle_size, is_estimate: true }
}
