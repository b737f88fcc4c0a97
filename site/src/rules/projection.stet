// Lays a wine's vintages end to end in time. Days are plain numbers here, since a slow wine can
// outlast the calendar.
import ./ids { VintageId }

pub const days_in_month = 30

pub type MlAMonth = Int where it > 0

// A lot is the dining room's wine of one vintage. It can be served from the day `ready`, and is
// past its best from the day `fades`.
pub data Lot { vintage: VintageId, ml: Int, ready: Int, fades: Int } where ml > 0

// The lot is served from the day `from`, and none of it is left on the morning of `until`.
pub data Run { lot: Lot, from: Int, until: Int }

// There is nothing to serve from the day `from` until the vintage `next` is ready.
pub data Gap { from: Int, until: Int, next: VintageId }

// Each lot is served once, and is used up before the next is started.
pub spec fn are_end_to_end(runs: [Run], lots: [Lot], today: Int, pace: Int) -> Bool {
  is_permutation(runs.map(run => run.lot), lots)
    and (every run in runs {
      run.from >= today and run.from >= run.lot.ready and is_used_up(run, pace)
    })
    and every later in 0..runs.size {
      every earlier in 0..later { runs[earlier].until <= runs[later].from }
    }
}

// There is never a day with nothing to serve while a lot is ready and waiting.
pub spec fn never_idles(runs: [Run], today: Int) -> Bool {
  every at, run in runs {
    every later in runs[at..] {
      run.from <= max(earliest_start(runs, at, today), later.lot.ready)
    }
  }
}

// This is the day on which the runs before position `at` have ended.
spec fn earliest_start(runs: [Run], at: Int, today: Int) -> Int {
  if 0 < at <= runs.size { runs[at - 1].until } else { today }
}

// A run is just long enough to use up its lot.
spec fn is_used_up(run: Run, pace: Int) -> Bool {
  days = run.until - run.from
  (days - 1) * pace < run.lot.ml * days_in_month <= days * pace
}

fn run_of(lot: Lot, earliest: Int, pace: MlAMonth) -> Run {
  claim result.lot == lot and result.from == max(earliest, lot.ready)
  claim result.from < result.until and is_used_up(result, pace)

  from = max(earliest, lot.ready)
  Run { lot, from, until: from + (lot.ml * days_in_month).ceil_div(pace) }
}

// Each time that a lot runs out, the first of `lots` that is ready takes over. If none is, the wine
// waits for whichever is ready soonest.
pub fn project(lots: [Lot], today: Int, pace: MlAMonth) -> List<Run> {
  claim are_end_to_end(result, lots, today, pace)
  claim never_idles(result, today)

  // The lots that are ready today are served in the order given, and the first begins today.
  claim result.map(run => run.lot).filter(lot => lot.ready <= today)
    == lots.filter(lot => lot.ready <= today)
  claim if lots.first_where(lot => lot.ready <= today) is some(first) {
    result[0].lot == first and result[0].from == today
  }

  var waiting: List<Lot> = copy lots
  var runs = List<Run>(), day = today
  while not waiting.is_empty() {
    invariant is_permutation(runs.map(run => run.lot) + waiting, lots)

    // The runs so far have ended by `day`, and left no day empty that a ready lot could have had.
    invariant every run in runs { run.until <= day }
    invariant day == earliest_start(runs, runs.size, today) and day >= today
    invariant never_idles(runs, today)
    invariant every at, run in runs {
      every lot in waiting { run.from <= max(earliest_start(runs, at, today), lot.ready) }
    }

    invariant runs.map(run => run.lot).filter(lot => lot.ready <= today)
        + waiting.filter(lot => lot.ready <= today)
      == lots.filter(lot => lot.ready <= today)
    invariant if runs.is_empty() {
      waiting == lots
    } else if lots.first_where(lot => lot.ready <= today) is some(first) {
      runs[0].lot == first and runs[0].from == today
    }

    run = run_of(waiting.remove(next_up(waiting, day)), day, pace)
    day = run.until
    runs.push(run)
  }

  runs
}

fn next_up(waiting: [Lot], day: Int) -> Size {
  require not waiting.is_empty()
  claim result < waiting.size

  // The wine never waits while another of its lots is ready.
  claim every lot in waiting { max(day, waiting[result].ready) <= max(day, lot.ready) }
  claim every lot in waiting[..result] { max(day, waiting[result].ready) < max(day, lot.ready) }

  var best: Size = 0
  for position, lot in waiting {
    if max(day, lot.ready) < max(day, waiting[best].ready) { best = position }
  }

  best
}

// Returns how much of the lot is still there when its best years end, or today if they have.
pub fn Run.outlasting_ml(self, pace: MlAMonth) -> Int {
  good_days = max(0, @lot.fades - @from)
  max(0, @lot.ml - good_days * pace / days_in_month)
}

pub fn gaps(runs: [Run], today: Int) -> List<Gap> {
  var found = List<Gap>(), day = today
  for run in runs {
    if run.from > day {
      found.push(Gap { from: day, until: run.from, next: run.lot.vintage })
    }

    day = run.until
  }

  found
}
