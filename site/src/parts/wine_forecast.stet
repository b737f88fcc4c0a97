// One wine's forecast, with a slider for seeing what another pace would do.
import locale
import ../changes
import ../rules/outlook { Outlook }
import ../rules/pace { Pace, days_needed }
import ../rules/wine { BottlesAMonth }
import ./advice { Advice }
import ./timeline { Timeline }

pub view WineForecast(outlook: Outlook) {
  var trial: BottlesAMonth? = none
  live bottle_size = outlook.wine.details.bottle_size
  live usual = max(1, (outlook.pace.ml_a_month + @bottle_size / 2) / @bottle_size)
  live position: Int = @trial else @usual
  live shown = if @trial is some(tried) {
    outlook.with_pace(Pace { ml_a_month: tried * @bottle_size, is_estimate: true })
  } else {
    outlook
  }

  fn set_pace(estimate: BottlesAMonth?) {
    changes.set_pace(outlook.wine, estimate)
    @trial = none
  }

  <section class="pace">
    <div>
      <h2>"At {monthly(@shown.pace.ml_a_month, @bottle_size)}"</h2>
      <p class="muted">
        if @trial is none { {basis(outlook)} } else { "This is only a trial." }
      </p>
    </div>
    if @trial is some(tried) {
      <button on.click={set_pace(tried)}>"Keep this pace"</button>
      <button class="ghost" on.click={@trial = none}>"Reset"</button>
    } else if outlook.wine.prefers_estimate {
      <button on.click={set_pace(none)}>"Go by the daybook"</button>
    }
    <label>
      "Try another pace"
      <input
        type="range"
        min="1"
        max={max(30, 2 * @usual)}
        value={@position}
        on.input={@trial = BottlesAMonth.of(value)}
      />
    </label>
  </section>
  <Timeline outlooks={[@shown]} shows_names={false}/>
  <Advice outlooks={[@shown]}/>
}

fn monthly(ml_a_month: Int, bottle_size: Int) -> Text {
  number = locale.number(F64(ml_a_month) / F64(bottle_size), max_decimals: 1)
  "{number} {if number == "1" { "bottle" } else { "bottles" }} a month"
}

fn basis(outlook: Outlook) -> Text {
  if not outlook.pace.is_estimate {
    return "That is what went in the last {outlook.used.days} days that it was there to serve."
  }

  if outlook.used.ml_a_month() is some(measured) {
    return "That is your own figure. The daybook says {monthly(measured, outlook.wine.details.bottle_size)}."
  }

  if outlook.wine.prefers_estimate { return "That is your own figure." }
  "That is your guess, until the daybook has {days_needed} days to go by."
}
