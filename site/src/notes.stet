// Puts an outlook's warnings and advice into words.
import locale
import ./rules/advice { Push, Wait, advice_for, most_glasses_a_week }
import ./rules/ids { VintageId, WineId }
import ./rules/outlook { Outlook }
import ./rules/projection { Gap, Lot, days_in_month }
import ./rules/titles { Titles }
import ./wording { bottles, roughly }

// A wine with no successor is flagged this many days before it runs out, in time to order more.
const days_to_reorder = 90

const most_pushes_named = 3

// `due` is the day number by which she has to act, which puts the notes in order.
pub data Note { wine: WineId, title: Text, text: Text, due: Int, remedy: Remedy? = none }

// This is what she can do about a note with one press.
pub type Remedy = keep_for_the_kitchen(VintageId) | serve_first(VintageId) | list_by_the_glass

pub fn fading_notes(outlook: Outlook, titles: Titles) -> List<Note> {
  outlook.lots.filter_map(lot => fading_note(outlook, titles, lot))
}

fn fading_note(outlook: Outlook, titles: Titles, lot: Lot) -> Note? {
  count = outlook.outlasting(lot.vintage)
  if count == 0 { return none }
  vintage = outlook.vintage(lot.vintage)
  last_year = vintage.window.through
  has_faded = vintage.window.maturity(outlook.today) == :past_its_best
  text = if has_faded {
    "Its best years ended with {last_year}. Taste it, and think of cooking with the last {bottles(count)}."
  } else if outlook.runs.is_empty() {
    "It isn't selling, so {bottles(count)} will be left at the end of {last_year}."
  } else {
    "{bottles(count)} will be left at the end of {last_year}."
  }

  title = titles.of_vintage(outlook.wine.details, vintage)
  Note {
    wine: outlook.wine.id,
    title,
    text,
    due: lot.fades,
    remedy: if has_faded { :keep_for_the_kitchen(vintage.id) } else { none },
  }
}

pub fn glass_note(outlook: Outlook, titles: Titles) -> Note? {
  match try advice_for(outlook) {
    :serve_first(wait) => waiting_note(outlook, titles, wait)
    :push(push) => push_note(outlook, titles, push)
  }
}

fn push_note(outlook: Outlook, titles: Titles, push: Push) -> Note {
  text = match push.glasses_a_week {
    some(glasses) => "{glasses.with_noun("more glass", "more glasses")} a week would save {bottles(push.bottles)} from fading."
    none =>
      "Even {most_glasses_a_week} more glasses a week won't finish it in time. Cook with it too."
  }

  title = titles.of_vintage(outlook.wine.details, outlook.vintage(push.vintage))
  Note {
    wine: outlook.wine.id,
    title,
    text: reason_to_push(outlook, push) + text,
    due: push.fades,
    remedy: :list_by_the_glass,
  }
}

fn waiting_note(outlook: Outlook, titles: Titles, wait: Wait) -> Note {
  Note {
    wine: outlook.wine.id,
    title: titles.of_vintage(outlook.wine.details, outlook.vintage(wait.vintage)),
    text: "It is waiting behind the {outlook.vintage(wait.behind).name()}, which will keep longer.",
    due: wait.fades,
    remedy: :serve_first(wait.vintage),
  }
}

// No reason is needed if some of the fading bottles are its own.
fn reason_to_push(outlook: Outlook, push: Push) -> Text {
  if push.saved.has(push.vintage) { return "" }
  pushed = outlook.vintage(push.vintage)
  if push.saved.all(id => outlook.vintage(id).seniority() > pushed.seniority()) {
    return "It is holding up its successor. "
  }

  names = push.saved.map(id => "the {outlook.vintage(id).name()}")
  "It is holding up {locale.list(names)}. "
}

// Returns the sentences with which Tonight sums up the advice.
pub fn advice_in_brief(outlooks: [Outlook], titles: Titles) -> List<Text> {
  var sentences = List<Text>(), pushed = List<Text>()
  for note in outlooks.filter_map(it => glass_note(it, titles)).sorted_by(it => it.due) {
    if note.remedy is some(:serve_first(_)) {
      sentences.push("Serve {note.title} first.")
    } else if pushed.size < most_pushes_named {
      pushed.push(note.title)
    }
  }

  if not pushed.is_empty() {
    sentences.push("Push {locale.list(pushed)} by the glass tonight.")
  }

  sentences
}

pub fn gap_notes(outlook: Outlook, titles: Titles) -> List<Note> {
  title = titles.of_wine(outlook.wine.details)
  var notes = outlook.gaps().map(gap => gap_note(outlook, title, gap))
  if reorder_note(outlook, title) is some(note) { notes.push(note) }
  notes
}

fn reorder_note(outlook: Outlook, title: Str) -> Note? {
  (wine, today) = (outlook.wine.id, outlook.today.day_number())
  if outlook.has_run_out() {
    return Note { wine, title, text: "There is none left to serve.", due: today }
  }

  due = (try outlook.runs.last()).until
  if due > today + days_to_reorder { return none }
  text = "It runs out around {roughly(due, outlook.today)}, with no vintage to follow."
  Note { wine, title, text, due }
}

fn gap_note(outlook: Outlook, title: Str, gap: Gap) -> Note {
  next = outlook.vintage(gap.next)
  text = if gap.from == outlook.today.day_number() {
    "There is nothing to serve until the {next.name()} is ready in {next.window.from}."
  } else {
    "It runs out around {roughly(gap.from, outlook.today)}, {length_of(gap)} before the "
      + "{next.name()} is ready. {bottles(outlook.bottles_to_bridge(gap))} would bridge the gap."
  }

  Note { wine: outlook.wine.id, title, text, due: gap.from }
}

fn length_of(gap: Gap) -> Text {
  days = gap.until - gap.from
  if days < 2 * days_in_month { return days.with_noun("day", "days") }
  "{(days * 12 + 182) / 365} months"
}
