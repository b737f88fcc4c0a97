// What the daybook says of a vintage's last 90 days. They are counted back from today, which is 0.
import time { Date }
import ./ids { VintageId }
import ./journal { Entry, FormerHold, FormerKeeping, Journal }
import ./wine { Vintage, Wine }

pub const days_looked_back = 90

pub data History {
  entries: List<Entry> = [],
  holds: List<FormerHold> = [],
  keepings: List<FormerKeeping> = [],
}

pub type Histories { by_vintage: Map<VintageId, History> }

pub fn Histories.new(journal: Journal, today: Date) -> Histories {
  first_day = today.plus_days(-days_looked_back) else today
  var by_vintage = Map<VintageId, History>()
  for entry in journal.entries.filter(it => it.day >= first_day) {
    by_vintage.get_or_insert(entry.vintage, History {}).entries.push(entry)
  }

  for hold in journal.former_holds {
    by_vintage.get_or_insert(hold.vintage, History {}).holds.push(hold)
  }

  for keeping in journal.former_keepings {
    by_vintage.get_or_insert(keeping.vintage, History {}).keepings.push(keeping)
  }

  Histories { by_vintage }
}

const no_history = History {}

pub fn Histories.of(self, vintage: Vintage) -> read History {
  @by_vintage.get(vintage.id) else no_history
}

// These two say how the vintage stood on an evening, which the next change after it took note of.
pub fn History.was_kept(self, vintage: Vintage, days_ago: Int, today: Date) -> Bool {
  next_change = @keepings.first_where(keeping => time.days_between(keeping.day, today) < days_ago)
  next_change?.was_kept else vintage.stock.is_kept
}

pub fn History.reserved(self, vintage: Vintage, days_ago: Int, today: Date) -> Int {
  next_change = @holds.first_where(hold => time.days_between(hold.day, today) < days_ago)
  next_change?.bottles else vintage.stock.reserved()
}

// Whether any of the wine was served lately. Unlike the pace, this counts today and parties.
pub fn was_drawn_on(wine: Wine, histories: Histories, today: Date) -> Bool {
  wine.vintages.any(vintage => {
    history = histories.of(vintage)
    history.entries.any(entry => {
      days_ago = time.days_between(entry.day, today)
      (entry.movement.sets_pace or entry.movement == :party)
        and days_ago >= 0
        and not history.was_kept(vintage, days_ago, today)
    })
  })
}
