// Where each part of a wine's outlook lies on the timeline.
import time { Date }
import ./ids { VintageId }
import ./outlook { Outlook }
import ./projection { Lot, Run }

// The timeline shows the day numbers from `from` up to `until`.
pub data Scale { from: Int, until: Int } where from < until

// Both are percentages of the timeline's width.
pub data Span { left: F64, width: F64 }

pub fn Scale.new(today: Date, years: Int) -> Scale {
  Scale { from: today.day_number(), until: today.day_number() + 365 * years }
}

pub fn Scale.percent(self, day: Int) -> F64 { F64(day - @from) * 100.0 / F64(@until - @from) }

// Returns the part of these days that is in view, if any is.
fn Scale.span(self, from: Int, until: Int) -> Span? {
  (first, last) = (max(from, @from), min(until, @until))
  if first >= last { return none }
  Span { left: @percent(first), width: @percent(last) - @percent(first) }
}

// A single year is marked by quarters, and a longer timeline has about five marks at most.
pub fn marks(today: Date, years: Int) -> List<Date> {
  months_apart = if years == 1 { 3 } else { 12 * years.ceil_div(5) }
  until = Scale(today, years).until
  var found = List<Date>(), mark = Date { year: today.year, month: 1, day: 1 }
  while mark.day_number() < until {
    if mark > today { found.push(mark) }
    mark = mark.plus_months(months_apart) else break
  }

  found
}

// A vintage's lane has its drinking window, the gap before it, and the parts of its run that come
// before and after the end of its best years.
pub data Lane {
  key vintage: VintageId,
  run: Run?,
  window: Span?,
  gap: Span?,
  in_time: Span? = none,
  too_late: Span? = none,
}

pub fn lanes(outlook: Outlook, scale: Scale) -> List<Lane> {
  outlook.lots.map(lot => lane_of(outlook, lot, scale)).sorted_by(lane => lane.run?.from else 0)
}

fn lane_of(outlook: Outlook, lot: Lot, scale: Scale) -> Lane {
  window = scale.span(lot.ready, lot.fades)
  dry = outlook.gaps().first_where(it => it.next == lot.vintage)
  gap = if dry is some(days) { scale.span(days.from, days.until) } else { none }
  run = outlook.run_of(lot.vintage)
    else return Lane { vintage: lot.vintage, run: none, window, gap }
  Lane {
    vintage: lot.vintage,
    run,
    window,
    gap,
    in_time: scale.span(run.from, min(run.until, lot.fades)),
    too_late: scale.span(max(run.from, lot.fades), run.until),
  }
}
