// What lies ahead for a wine: its runs, its gaps, the bottles that will fade, and how to save them.
import time { Date }
import ./cellar { Cellar }
import ./ids { VintageId }
import ./pace { Pace, Usage, pace_of, recent_entries, usage }
import ./projection { Gap, Lot, Run, are_end_to_end, days_in_month, never_idles, project }
import ./stock { ml_for_guests, unreserved_bottles }
import ./wine { Vintage, Wine }
import ./wine_list { can_pour }

// A wine is suggested by the glass once its best years have two years or less to go.
const days_of_notice = 730

// A small bistro can't be expected to pour more than five extra glasses of one wine a day.
pub const most_glasses_a_week = 35

pub type Outlook {
  pub readonly wine: Wine,
  pub readonly used: Usage,
  pub readonly pace: Pace,
  pub readonly lots: List<Lot>,
  pub readonly runs: List<Run>,
  pub readonly today: Date,
}
  claim are_lots_of(@lots, @wine, @today)
  claim if @pace.ml_a_month > 0 {
    are_end_to_end(@runs, @lots, @today.day_number(), @pace.ml_a_month)
  } else {
    @runs.is_empty()
  }
  claim never_idles(@runs, @today.day_number())

// Each vintage with a bottle to sell or a glass to pour has one lot, which has all of the dining
// room's wine of it, open or sealed, and its drinking window. There are no others.
spec fn are_lots_of(lots: [Lot], wine: Wine, today: Date) -> Bool {
  is_permutation(
    lots.map(lot => facts_of_lot(lot)),
    wine.vintages.filter(it => has_a_serving(wine, it, today)).map(it => facts_of(wine, it, today)),
  )
}

spec fn facts_of_lot(lot: Lot) -> (VintageId, Int, Int, Int) {
  (lot.vintage, lot.ml, lot.ready, lot.fades)
}

spec fn facts_of(wine: Wine, vintage: Vintage, today: Date) -> (VintageId, Int, Int, Int) {
  ready = Date { year: vintage.window.from, month: 1, day: 1 }
  fades = Date { year: vintage.window.through + 1, month: 1, day: 1 }
  ml = ml_for_guests(vintage.stock, wine.details.keeps_days, today)
  (vintage.id, ml, ready.day_number(), fades.day_number())
}

spec fn has_a_serving(wine: Wine, vintage: Vintage, today: Date) -> Bool {
  (not vintage.stock.is_kept and unreserved_bottles(vintage.stock) > 0)
    or ml_for_guests(vintage.stock, wine.details.keeps_days, today) >= wine.details.glass_size
}

pub fn outlooks(cellar: Cellar, today: Date) -> List<Outlook> {
  claim result.map(outlook => outlook.wine) == cellar.wines
  claim every outlook in result { outlook.today == today }

  recent = recent_entries(cellar.journal, today)
  cellar.wines.map(wine => {
    used = usage(wine, recent, cellar.journal, today)
    Outlook(wine, used, pace_of(wine, used), today)
  })
}

// A wine that isn't selling at all has no runs.
pub fn Outlook.new(wine: Wine, used: Usage, pace: Pace, today: Date) -> Outlook {
  claim result.wine == wine and result.pace == pace and result.today == today

  lots = lots_of(wine, today)
  runs = if pace.ml_a_month > 0 { project(lots, today.day_number(), pace.ml_a_month) } else { [] }
  Outlook { wine, used, pace, lots, runs, today }
}

fn lots_of(wine: Wine, today: Date) -> List<Lot> {
  claim are_lots_of(result, wine, today)

  in_turn = vintages_in_turn(wine, today)
  lots = in_turn.map(it => Lot {
    vintage: it.id,
    ml: it.stock.dining_ml(wine.details.keeps_days, today),
    ready: it.window.first_day(),
    fades: it.window.first_day_past(),
  })

  prove lots.map(lot => facts_of_lot(lot)) == in_turn.map(it => facts_of(wine, it, today))
  proof permutation_map(
    in_turn,
    wine.vintages.filter(it => has_a_serving(wine, it, today)),
    it => facts_of(wine, it, today),
  )
  lots
}

// These are in the order that the wine list goes by. Less than a glass isn't worth a lot.
fn vintages_in_turn(wine: Wine, today: Date) -> List<Vintage> {
  claim is_permutation(result, wine.vintages.filter(it => has_a_serving(wine, it, today)))

  wine.vintages
    .filter(it => it.stock.dining_bottles() > 0 or wine.has_glass_of(it, today))
    .sorted_by(it => wine.turn_of(it))
}

pub fn Outlook.vintage(self, id: VintageId) -> read Vintage {
  @wine.vintage(id) else panic("an outlook's lots are of its own wine")
}

pub fn Outlook.run_of(self, id: VintageId) -> Run? {
  @runs.first_where(run => run.lot.vintage == id)
}

// A wine that isn't selling never runs out, but it may still be waiting for a vintage to be ready.
pub fn Outlook.gaps(self) -> List<Gap> {
  today = @today.day_number()
  if not @runs.is_empty() { return projection.gaps(@runs, today) }
  first = @lots.min_by(lot => lot.ready) else return []
  if first.ready <= today { return [] }
  [Gap { from: today, until: first.ready, next: first.vintage }]
}

// A wine that has run out stays flagged for as long as the last of it went lately.
pub fn Outlook.has_run_out(self) -> Bool { @lots.is_empty() and @used.was_drawn_on }

pub fn Outlook.bottles_to_bridge(self, gap: Gap) -> Int {
  ((gap.until - gap.from) * @pace.ml_a_month).ceil_div(days_in_month * @wine.details.bottle_size)
}

// Counts the dining room's bottles that will be left when a vintage's best years end. Part of a
// bottle counts as one.
pub fn Outlook.outlasting(self, id: VintageId) -> Int {
  lot = @lots.first_where(it => it.vintage == id) else return 0
  ml = if @run_of(id) is some(run) { run.outlasting_ml(@pace.ml_a_month) } else { lot.ml }
  ml.ceil_div(@wine.details.bottle_size)
}

pub fn Outlook.total_outlasting(self) -> Int { @lots.sum(lot => @outlasting(lot.vintage)) }

// The advice is there to save such a vintage, which is ready and won't be finished in time.
spec fn is_at_risk(outlook: Outlook, vintage: Vintage) -> Bool {
  today = outlook.today
  vintage.window.from <= today.year <= vintage.window.through
    and vintage.window.first_day_past() <= today.day_number() + days_of_notice
    and outlook.outlasting(vintage.id) > 0
}

// Whether a vintage is ready, and near the end of its best years.
fn Outlook.is_pressing(self, vintage: Vintage) -> Bool {
  vintage.window.maturity(@today) == :ready
    and vintage.window.first_day_past() <= @today.day_number() + days_of_notice
}

fn Outlook.needs_saving(self, vintage: Vintage) -> Bool {
  claim result == is_at_risk(self, vintage)

  @is_pressing(vintage) and @outlasting(vintage.id) > 0
}

// `vintage` would fade on the day `fades`, and needn't wait for `behind`, which will keep longer.
pub data Wait { vintage: VintageId, behind: VintageId, fades: Int }

// Finds the vintage to serve first. Of several, that is the first to fade, and then the oldest.
pub fn Outlook.wait(self) -> Wait? {
  claim if result is some(found) {
    any waiting in @wine.vintages {
      waiting.id == found.vintage and is_at_risk(self, waiting) and any keeper in @wine.vintages {
        keeper.id == found.behind
          and unreserved_bottles(keeper.stock) > 0
          and keeper.window.through > waiting.window.through
      }
    }
  }

  claim if result is none {
    every it in @wine.vintages { not is_at_risk(self, it) or @keeper_before(it) is none }
  }

  waiting = try @wine.vintages
    .filter(it => @needs_saving(it) and @keeper_before(it) is not none)
    .min_by(it => (it.window.through, it.seniority()))
  keeper = try @keeper_before(waiting)
  Wait { vintage: waiting.id, behind: keeper.id, fades: waiting.window.first_day_past() }
}

fn Outlook.keeper_before(self, waiting: Vintage) -> Vintage? {
  claim if result is some(keeper) {
    any it in @wine.vintages {
      it.id == keeper.id
        and unreserved_bottles(it.stock) > 0
        and it.window.through > waiting.window.through
    }
  }

  claim if result is none {
    every it in @wine.vintages {
      it.stock.dining_bottles() <= 0
        or it.window.through <= waiting.window.through
        or it.window.from > @today.year
        or @wine.turn_of(waiting) <= @wine.turn_of(it)
    }
  }

  @wine.vintages.first_where(it => {
    it.stock.dining_bottles() > 0
      and it.window.through > waiting.window.through
      and @goes_before(it, waiting)
  })
}

// A vintage that is too young is in the way only if it's ready by the time that its turn comes.
fn Outlook.goes_before(self, vintage: Vintage, ready: Vintage) -> Bool {
  if vintage.window.maturity(@today) != :too_young {
    return @wine.turn_of(vintage) < @wine.turn_of(ready)
  }

  @run_of(vintage.id) is some(first) and @run_of(ready.id) is some(next) and first.from < next.from
}

// Pouring `vintage` now, and the others in turn, would save `bottles` from fading, the first of
// them on the day `fades`. They are bottles of the vintages `saved`. `glasses_a_week` is none if no
// likely number would save them all.
pub data Suggestion {
  vintage: VintageId,
  saved: List<VintageId>,
  glasses_a_week: Int?,
  bottles: Int,
  fades: Int,
}

// Open wine always goes first, so only a vintage with free bottles can be made to wait.
spec fn could_wait_for_one_at_risk(outlook: Outlook, pushed: Vintage) -> Bool {
  unreserved_bottles(pushed.stock) > 0 and any other in outlook.wine.vintages {
    is_at_risk(outlook, other)
      and other.window.through < pushed.window.through
      and ml_for_guests(other.stock, outlook.wine.details.keeps_days, outlook.today)
        >= outlook.wine.details.glass_size
  }
}

pub fn Outlook.suggestion(self) -> Suggestion? {
  claim if result is some(suggested) {
    any it in @wine.vintages {
      it.id == suggested.vintage and can_pour(@wine.details, it, @today)
    }
  }

  // She is never told to push a vintage to save one that fades sooner and could go ahead of it.
  claim if result is some(suggested) {
    any it in @wine.vintages {
      it.id == suggested.vintage and not could_wait_for_one_at_risk(self, it)
    }
  }

  if @wait() is not none { return none }
  poured = try @wine.glass_vintage(@today)
  prove can_pour(@wine.details, poured, @today)
  prove every it in @wine.vintages {
    if it.window.from <= @today.year and @wine.has_glass_of(it, @today) {
      @wine.turn_of(poured) <= @wine.turn_of(it)
    }
  }

  prove not could_wait_for_one_at_risk(self, poured)

  // A vintage with less than a glass in all may be ahead of it, and pouring can't save that one.
  pressing = @lots.filter(lot => {
    vintage = @vintage(lot.vintage)
    @is_pressing(vintage) and not @goes_before(vintage, poured)
  })

  fading = pressing.filter(lot => @outlasting(lot.vintage) > 0)
  Suggestion {
    fades: try fading.map(lot => lot.fades).min(),
    vintage: poured.id,
    saved: fading.map(lot => lot.vintage),
    glasses_a_week: @glasses_to_save(pressing),
    bottles: fading.sum(lot => @outlasting(lot.vintage)),
  }
}

// Finds the fewest extra glasses a week that use up each of `pressing` within its best years.
fn Outlook.glasses_to_save(self, pressing: [Lot]) -> Int? {
  for glasses in 1..=most_glasses_a_week {
    faster = @pace.ml_a_month + glasses * @wine.details.glass_size * days_in_month / 7
    runs = project(@lots, @today.day_number(), faster)
    if not runs.any(run => pressing.has(run.lot) and run.outlasting_ml(faster) > 0) {
      return glasses
    }
  }

  none
}
