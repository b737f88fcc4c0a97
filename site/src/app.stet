// Bistro Cellar Book. Each screen has its own address, and is drawn inside the frame.
import calls { CallError }
import widgets/dialog
import ./book
import ./forms/book_form
import ./frame { Frame }
import ./rules/cellar
import ./rules/journal
import ./rules/parties
import ./rules/service
import ./rules/stock
import ./screens/carte
import ./screens/forecast
import ./screens/racks
import ./screens/register
import ./screens/wine_page
import ./screens/party_plans
import ./screens/daybook
import ./screens/settings
import ./screens/tonight

// A wine or a vintage is removed, along with its history, only once she has said yes.
claim before book.remove_vintage(_, _) { dialog.confirm returned true }
claim before book.remove_wine(_, _) { dialog.confirm returned true }

// Only these take lines out of the daybook, and they are proved to keep what was served.
claim never uses journal.Journal.forget except [
  cellar.Cellar.remove_vintage,
  cellar.Cellar.remove_wine,
]

// Only these change what a party holds. They note what it held before, which the pace goes by.
claim never uses stock.Stock.reserve except [parties.reserve]
claim never uses stock.Stock.release except [parties.release, parties.cancel, stock.Stock.settle]
claim never uses stock.Stock.settle except [parties.settle]

// Likewise, only this keeps a vintage or gives it back.
claim never uses stock.Stock.set_kept except [service.set_kept]

// Only these draw wine, and they are proved to pour none that is tired.
claim never uses stock.Stock.draw except [service.draw]
claim never uses stock.Stock.draw_from except [service.draw_from]

// Every save starts from the newest book, so that it can't erase another tab's work unseen.
claim never uses Storage.set except [book.save]

// Only these go around `book.change`, which is proved not to lose an opened bottle.
claim never uses book.save except [
  book.change,
  book.put_back,
  book.remove_vintage,
  book.remove_wine,
  book.replace_with,
]

claim never uses book.replace_with except [book_form.NewBookForm, settings.Backups]

view NotFound(error: CallError) at else in Frame {
  <title>"Not found · Cellar Book"</title>
  <h1>{error.message}</h1>
  <p><a href="/">"Back to the cellar"</a></p>
}
