// The page's state, which is the cellar as this browser has saved it, and today's date.
import locale
import storage
import time { Date }
import extra/undo
import ./rules/accounts
import ./rules/cellar { Cellar }
import ./rules/ids { VintageId, WineId }
import ./rules/outlook
import ./rules/refusal { Refusal }
import ./rules/sample { sample_cellar }
import ./tapping/messages

pub var today = local_today()
pub var history = undo.History<Cellar>.new(max_steps: 30)

// The area :unsent survives a browser that is killed, which the default one may not.
live store = storage.slot(
  "cellar",
  sample_cellar(@today),
  area: :unsent,
  shows_notice: false,
  on.outside_change: forget_history(),
)

pub live is_unreadable = @store.is_unreadable
pub live has_save_failed = @store.has_failed
pub live cellar = @store.value
pub live coup_de_coeur = @cellar.coup_de_coeur
pub live titles = @cellar.titles()
pub live outlooks = outlook.outlooks(@cellar, @today).sorted_by(it => Int(it.wine.details.style))

// Returns the last saved text that couldn't be read. The slot moves it aside at the next save.
pub fn unreadable_text() -> Text? {
  Storage.get(:unsent, if @is_unreadable { "cellar" } else { "cellar.unread" })
}

fn local_today() -> Date {
  now = Clock.now()
  locale.local_date(now) else time.date(now)
}

// The page may stay open on the kitchen's tablet for days.
task follow_the_calendar {
  loop {
    await sleep(20s)
    if local_today() != @today { @today = local_today() }
  }
}

// Changes the newest saved book, and returns it as it was. If that is refused, nothing is saved.
fn save(make_change: pure fn(edit Cellar) fails Refusal) -> Cellar {
  @store.change(saved => {
    unchanged = copy saved
    make_change(edit saved)
    unchanged
  })
}

// Makes a change as one step that can be undone.
fn take_step(summary: Str, make_change: pure fn(edit Cellar, Date) fails Refusal) {
  day = local_today()
  @today = day
  before = save(saved => make_change(edit saved, day))
  @history.record(before)
  announce(summary)
}

// A change that could lose an opened bottle won't pass `stet prove`. `is_stale` is asked of the
// newest book, and says whether the change was filled in from something that is no longer so.
pub fn change(
  summary: Str,
  is_stale: pure fn(Cellar) -> Bool,
  make_change: pure fn(edit Cellar, Date) fails Refusal,
) {
  take_step(summary, (cellar, today) => {
    if is_stale(cellar) { fail Refusal.stale_form }
    accounts.apply(edit cellar, today, make_change)
  })
}

// These three are the only changes that erase history, so the screens ask her first.
pub fn remove_vintage(summary: Str, id: VintageId) {
  take_step(summary, (cellar, _) => cellar.remove_vintage(id))
}

pub fn remove_wine(summary: Str, id: WineId) {
  take_step(summary, (cellar, _) => cellar.remove_wine(id))
}

pub fn replace_with(summary: Str, other: Cellar) {
  take_step(summary, (cellar, _) => cellar = other) catch refusal { show_refusal(refusal) }
}

pub fn show_refusal(refusal: Refusal) { messages.show_error(refusal.message()) }

// Only the latest change has a toast, so its Undo can't take back some other change.
action announce(summary: Text) {
  restart if running

  if await messages.show_with_undo(summary) { step_back() }
}

// The history is of the book that this tab shows, and another tab may have saved since.
fn put_back(restored: Cellar) {
  shown = copy @cellar
  _ = save(saved => {
    if saved != shown { fail Refusal.changed_elsewhere }
    saved = copy restored
  }) catch refusal {
    show_refusal(refusal)
  }
}

fn step_back() {
  var restored = copy @cellar
  if @history.undo(edit restored) { put_back(restored) }
}

pub fn undo_change() {
  announce.stop()
  step_back()
}

pub fn redo_change() {
  var restored = copy @cellar
  if @history.redo(edit restored) { put_back(restored) }
}

// Undoing past another tab's change would erase it.
fn forget_history() {
  announce.stop()
  @history.clear()
}
