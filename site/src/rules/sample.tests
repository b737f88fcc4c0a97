import ./advice { pushed_vintage }
import ./fixtures { day }
import ./kitchen { shares, supplies }
import ./outlook { outlooks }
import ./wine_list { Standing, standing }

test "the sample has something of everything, whenever it is opened" {
  today = day(each("2027-01-01", "2027-07-14", "2028-02-29", "2031-12-31"))
  cellar = sample_cellar(today)
  standings =
    cellar.wines.flat_map(wine => wine.vintages.map(it => standing(wine, it, none, today)))
  for wanted in [Standing.listed, :waiting, :too_young, :reserved, :kitchen, :gone] {
    expect standings.has(wanted)
  }

  all_shares = shares(cellar.wines, cellar.titles(), today)
  expect all_shares.any(share => cellar.vintage(share.id)?.stock.is_kept == false)
  expect supplies(cellar, all_shares, today).any(supply => supply.days is not none)

  ahead = outlooks(cellar, today)
  expect ahead.any(it => not it.gaps().is_empty())
    and ahead.any(it => pushed_vintage(it) is not none)
  expect cellar.bins.all(bin => bins.room_in(cellar, bin) >= 0)
}
