// What lies ahead for a wine: its runs, its gaps and the bottles that will fade.
import time { Date }
import ./cellar { Cellar }
import ./history { Histories }
import ./ids { VintageId }
import ./pace { Pace, Usage, pace_of, usage }
import ./projection { Gap, Lot, Run, are_end_to_end, days_in_month, never_idles, project }
import ./stock { ml_for_guests, unreserved_bottles }
import ./wine { Vintage, Wine }

// `was_drawn_on` says whether any of the wine was served, today or in the last 90 days.
pub type Outlook {
  pub readonly wine: Wine,
  pub readonly used: Usage,
  pub readonly pace: Pace,
  pub readonly was_drawn_on: Bool,
  pub readonly lots: List<Lot>,
  pub readonly runs: List<Run>,
  pub readonly today: Date,
}
  claim are_lots_of(@lots, @wine, @today)
  claim if @pace.ml_a_month > 0 {
    are_end_to_end(@runs, @lots, @today.day_number(), @pace.ml_a_month)
  } else {
    @runs.is_empty()
  }
  claim never_idles(@runs, @today.day_number())

// Each vintage with a bottle to sell or a glass to pour has one lot, which has all of the dining
// room's wine of it, open or sealed, and its drinking window. There are no others.
spec fn are_lots_of(lots: [Lot], wine: Wine, today: Date) -> Bool {
  is_permutation(
    lots.map(lot => facts_of_lot(lot)),
    wine.vintages.filter(it => has_a_serving(wine, it, today)).map(it => facts_of(wine, it, today)),
  )
}

spec fn facts_of_lot(lot: Lot) -> (VintageId, Int, Int, Int) {
  (lot.vintage, lot.ml, lot.ready, lot.fades)
}

spec fn facts_of(wine: Wine, vintage: Vintage, today: Date) -> (VintageId, Int, Int, Int) {
  ready = Date { year: vintage.window.from, month: 1, day: 1 }
  fades = Date { year: vintage.window.through + 1, month: 1, day: 1 }
  ml = ml_for_guests(vintage.stock, wine.details.keeps_days, today)
  (vintage.id, ml, ready.day_number(), fades.day_number())
}

spec fn has_a_serving(wine: Wine, vintage: Vintage, today: Date) -> Bool {
  (not vintage.stock.is_kept and unreserved_bottles(vintage.stock) > 0)
    or ml_for_guests(vintage.stock, wine.details.keeps_days, today) >= wine.details.glass_size
}

pub fn outlooks(cellar: Cellar, today: Date) -> List<Outlook> {
  claim result.map(outlook => outlook.wine) == cellar.wines
  claim every outlook in result { outlook.today == today }

  histories = Histories(cellar.journal, today)
  cellar.wines.map(wine => {
    used = usage(wine, histories, today)
    Outlook(
      wine,
      used,
      pace_of(wine, used),
      today,
      was_drawn_on: history.was_drawn_on(wine, histories, today),
    )
  })
}

// A wine that isn't selling at all has no runs.
pub fn Outlook.new(
  wine: Wine,
  used: Usage,
  pace: Pace,
  today: Date,
  was_drawn_on: Bool = false,
) -> Outlook {
  claim result.wine == wine and result.pace == pace and result.today == today

  lots = lots_of(wine, today)
  runs = if pace.ml_a_month > 0 { project(lots, today.day_number(), pace.ml_a_month) } else { [] }
  Outlook { wine, used, pace, was_drawn_on, lots, runs, today }
}

pub fn Outlook.with_pace(self, pace: Pace) -> Outlook {
  Outlook(@wine, @used, pace, @today, was_drawn_on: @was_drawn_on)
}

fn lots_of(wine: Wine, today: Date) -> List<Lot> {
  claim are_lots_of(result, wine, today)

  in_turn = vintages_in_turn(wine, today)
  lots = in_turn.map(it => Lot {
    vintage: it.id,
    ml: it.stock.dining_ml(wine.details.keeps_days, today),
    ready: it.window.first_day(),
    fades: it.window.first_day_past(),
  })

  prove lots.map(lot => facts_of_lot(lot)) == in_turn.map(it => facts_of(wine, it, today))
  proof permutation_map(
    in_turn,
    wine.vintages.filter(it => has_a_serving(wine, it, today)),
    it => facts_of(wine, it, today),
  )
  lots
}

// These are in the order that the wine list goes by. Less than a glass isn't worth a lot.
fn vintages_in_turn(wine: Wine, today: Date) -> List<Vintage> {
  claim is_permutation(result, wine.vintages.filter(it => has_a_serving(wine, it, today)))

  wine.vintages
    .filter(it => it.stock.dining_bottles() > 0 or wine.has_glass_of(it, today))
    .sorted_by(it => wine.turn_of(it))
}

pub fn Outlook.vintage(self, id: VintageId) -> read Vintage {
  @wine.vintage(id) else panic("an outlook's lots are of its own wine")
}

pub fn Outlook.run_of(self, id: VintageId) -> Run? {
  @runs.first_where(run => run.lot.vintage == id)
}

// A wine that isn't selling never runs out, but it may still be waiting for a vintage to be ready.
pub fn Outlook.gaps(self) -> List<Gap> {
  today = @today.day_number()
  if not @runs.is_empty() { return projection.gaps(@runs, today) }
  first = @lots.min_by(lot => lot.ready) else return []
  if first.ready <= today { return [] }
  [Gap { from: today, until: first.ready, next: first.vintage }]
}

// A wine that has run out stays flagged for as long as the last of it went lately.
pub fn Outlook.has_run_out(self) -> Bool { @lots.is_empty() and @was_drawn_on }

pub fn Outlook.bottles_to_bridge(self, gap: Gap) -> Int {
  ((gap.until - gap.from) * @pace.ml_a_month).ceil_div(days_in_month * @wine.details.bottle_size)
}

// Counts the dining room's bottles that will be left when a vintage's best years end. Part of a
// bottle counts as one.
pub fn Outlook.outlasting(self, id: VintageId) -> Int {
  lot = @lots.first_where(it => it.vintage == id) else return 0
  ml = if @run_of(id) is some(run) { run.outlasting_ml(@pace.ml_a_month) } else { lot.ml }
  ml.ceil_div(@wine.details.bottle_size)
}

pub fn Outlook.total_outlasting(self) -> Int { @lots.sum(lot => @outlasting(lot.vintage)) }
