// The page's state, which is the cellar as this browser has saved it, and today's date.
import locale
import storage
import time { Date }
import ./rules/sample { sample_cellar }

pub var today = local_today()

// The area :unsent survives a browser that is killed, which the default one may not.
live store = storage.slot("cellar", sample_cellar(@today), area: :unsent)

pub live cellar = @store.value

fn local_today() -> Date {
  now = Clock.now()
  locale.local_date(now) else time.date(now)
}

// The page may stay open on the kitchen's tablet for days.
task follow_the_calendar {
  loop {
    await sleep(20s)
    if local_today() != @today { @today = local_today() }
  }
}
