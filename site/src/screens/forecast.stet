// The whole cellar's future.
import ../book
import ../frame { Frame }
import ../parts/advice { Advice }
import ../parts/timeline { Timeline }

view Forecast() at "/forecast" in Frame {
  live stocked = book.outlooks.filter(outlook => not outlook.lots.is_empty())

  <title>"Forecast · Cellar Book"</title>
  <header>
    <hgroup>
      <h1>"Forecast"</h1>
      <p>
        "Each vintage is used up before the next begins. Reserved bottles and the kitchen's wine are left out."
      </p>
    </hgroup>
  </header>
  if @stocked.is_empty() {
    <p class="empty">"There is nothing to forecast until the cellar has bottles to serve."</p>
  } else {
    <Timeline outlooks={@stocked}/>
  }
  if not @stocked.is_empty() or book.outlooks.any(outlook => outlook.has_run_out()) {
    <Advice outlooks={book.outlooks}/>
  }
}
