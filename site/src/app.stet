// Bistro Cellar Book. Each screen has its own address, and is drawn inside the frame.
import calls { CallError }
import widgets/dialog
import ./book
import ./frame { Frame }
import ./screens/carte
import ./screens/forecast
import ./screens/racks
import ./screens/register
import ./screens/wine_page
import ./screens/party_plans
import ./screens/daybook
import ./screens/keeping
import ./screens/tonight

// A wine or a vintage is removed, along with its history, only once she has said yes.
claim before book.remove_vintage(_, _) { dialog.confirm returned true }
claim before book.remove_wine(_, _) { dialog.confirm returned true }

view NotFound(error: CallError) at else in Frame {
  <title>"Not found · Cellar Book"</title>
  <h1>{error.message}</h1>
  <p><a href="/">"Back to the cellar"</a></p>
}
