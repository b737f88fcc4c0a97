// What she can do to save a wine's fading bottles.
import ./ids { VintageId }
import ./outlook { Outlook }
import ./projection { Lot, days_in_month, project }
import ./stock { ml_for_guests, unreserved_bottles }
import ./wine { Vintage }
import ./wine_list { can_pour }

// A vintage gets advice once its best years have two years or less to go.
const days_of_notice = 730

// A small bistro can't be expected to pour more than five extra glasses of one wine a day.
pub const most_glasses_a_week = 35

// She is told either to change whose turn it is, or to pour more of the vintage that has it.
pub type Advice = serve_first(Wait) | push(Push)

// `vintage` would fade on the day `fades`, and needn't wait for `behind`, which will keep longer.
pub data Wait { vintage: VintageId, behind: VintageId, fades: Int }

// Pouring `vintage` now, and the others in turn, would save `bottles` from fading, the first of
// them on the day `fades`. They are bottles of the vintages `saved`. `glasses_a_week` is none if no
// likely number would save them all.
pub data Push {
  vintage: VintageId,
  saved: List<VintageId>,
  glasses_a_week: Int?,
  bottles: Int,
  fades: Int,
}

// The advice is there to save such a vintage, which is ready and won't be finished in time.
spec fn is_at_risk(outlook: Outlook, vintage: Vintage) -> Bool {
  today = outlook.today
  vintage.window.from <= today.year <= vintage.window.through
    and vintage.window.first_day_past() <= today.day_number() + days_of_notice
    and outlook.outlasting(vintage.id) > 0
}

// Open wine always goes first, so only a vintage with free bottles can be made to wait.
spec fn could_wait_for_one_at_risk(outlook: Outlook, pushed: Vintage) -> Bool {
  unreserved_bottles(pushed.stock) > 0 and any other in outlook.wine.vintages {
    is_at_risk(outlook, other)
      and other.window.through < pushed.window.through
      and ml_for_guests(other.stock, outlook.wine.details.keeps_days, outlook.today)
        >= outlook.wine.details.glass_size
  }
}

pub fn advice_for(outlook: Outlook) -> Advice? {
  claim if result is some(:serve_first(wait)) {
    any waiting in outlook.wine.vintages {
      waiting.id == wait.vintage
        and is_at_risk(outlook, waiting)
        and any keeper in outlook.wine.vintages {
          keeper.id == wait.behind
            and unreserved_bottles(keeper.stock) > 0
            and keeper.window.through > waiting.window.through
        }
    }
  }

  claim if result is some(:push(push)) {
    any it in outlook.wine.vintages {
      it.id == push.vintage and can_pour(outlook.wine.details, it, outlook.today)
    }
  }

  // She is never told to push a vintage to save one that fades sooner and could go ahead of it.
  claim if result is some(:push(push)) {
    any it in outlook.wine.vintages {
      it.id == push.vintage and not could_wait_for_one_at_risk(outlook, it)
    }
  }

  if find_wait(outlook) is some(wait) { return :serve_first(wait) }
  (wine, today) = (outlook.wine, outlook.today)
  poured = try wine.glass_vintage(today)
  prove can_pour(wine.details, poured, today)
  prove every it in wine.vintages {
    if it.window.from <= today.year and wine.has_glass_of(it, today) {
      wine.turn_of(poured) <= wine.turn_of(it)
    }
  }

  prove not could_wait_for_one_at_risk(outlook, poured)
  :push(try push_of(outlook, poured))
}

pub fn pushed_vintage(outlook: Outlook) -> VintageId? {
  if advice_for(outlook) is some(:push(push)) { push.vintage } else { none }
}

// Whether a vintage is ready, and near the end of its best years.
fn is_pressing(outlook: Outlook, vintage: Vintage) -> Bool {
  vintage.window.maturity(outlook.today) == :ready
    and vintage.window.first_day_past() <= outlook.today.day_number() + days_of_notice
}

fn needs_saving(outlook: Outlook, vintage: Vintage) -> Bool {
  claim result == is_at_risk(outlook, vintage)

  is_pressing(outlook, vintage) and outlook.outlasting(vintage.id) > 0
}

// Finds the vintage to serve first. Of several, that is the first to fade, and then the oldest.
fn find_wait(outlook: Outlook) -> Wait? {
  claim if result is none {
    every it in outlook.wine.vintages {
      not is_at_risk(outlook, it) or keeper_before(outlook, it) is none
    }
  }

  waiting = try outlook.wine.vintages
    .filter(it => needs_saving(outlook, it) and keeper_before(outlook, it) is not none)
    .min_by(it => (it.window.through, it.seniority()))
  keeper = try keeper_before(outlook, waiting)
  Wait { vintage: waiting.id, behind: keeper.id, fades: waiting.window.first_day_past() }
}

fn keeper_before(outlook: Outlook, waiting: Vintage) -> Vintage? {
  claim if result is some(keeper) {
    any it in outlook.wine.vintages {
      it.id == keeper.id
        and unreserved_bottles(it.stock) > 0
        and it.window.through > waiting.window.through
    }
  }

  claim if result is none {
    every it in outlook.wine.vintages {
      it.stock.dining_bottles() <= 0
        or it.window.through <= waiting.window.through
        or it.window.from > outlook.today.year
        or outlook.wine.turn_of(waiting) <= outlook.wine.turn_of(it)
    }
  }

  outlook.wine.vintages.first_where(it => {
    it.stock.dining_bottles() > 0
      and it.window.through > waiting.window.through
      and goes_before(outlook, it, waiting)
  })
}

// A vintage that is too young is in the way only if it's ready by the time that its turn comes.
fn goes_before(outlook: Outlook, vintage: Vintage, ready: Vintage) -> Bool {
  if vintage.window.maturity(outlook.today) != :too_young {
    return outlook.wine.turn_of(vintage) < outlook.wine.turn_of(ready)
  }

  outlook.run_of(vintage.id) is some(first)
    and outlook.run_of(ready.id) is some(next)
    and first.from < next.from
}

// Returns none if pouring more of it would save nothing.
fn push_of(outlook: Outlook, poured: Vintage) -> Push? {
  // A vintage with less than a glass in all may be ahead of it, and pouring can't save that one.
  pressing = outlook.lots.filter(lot => {
    vintage = outlook.vintage(lot.vintage)
    is_pressing(outlook, vintage) and not goes_before(outlook, vintage, poured)
  })

  fading = pressing.filter(lot => outlook.outlasting(lot.vintage) > 0)
  Push {
    fades: try fading.map(lot => lot.fades).min(),
    vintage: poured.id,
    saved: fading.map(lot => lot.vintage),
    glasses_a_week: glasses_to_save(outlook, pressing),
    bottles: fading.sum(lot => outlook.outlasting(lot.vintage)),
  }
}

// Finds the fewest extra glasses a week that use up each of `pressing` within its best years.
fn glasses_to_save(outlook: Outlook, pressing: [Lot]) -> Int? {
  glass_size = outlook.wine.details.glass_size
  for glasses in 1..=most_glasses_a_week {
    faster = outlook.pace.ml_a_month + glasses * glass_size * days_in_month / 7
    runs = project(outlook.lots, outlook.today.day_number(), faster)
    if not runs.any(run => pressing.has(run.lot) and run.outlasting_ml(faster) > 0) {
      return glasses
    }
  }

  none
}
