// The whole book, and the register of its wines and vintages.
import json { Json }
import time { Date }
import unicode
import ./accounts { has_accounts, keeps_opened, keeps_others_opened, keeps_what_was_served }
import ./bottle { KeepDays }
import ./ids { BinId, PartyId, VintageId, WineId }
import ./journal { Entry, Journal }
import ./refusal { Refusal }
import ./stock { Stock }
import ./titles { Titles }
import ./wine { BottlesAMonth, Details, DrinkingWindow, Price, Vintage, Wine, Year }

pub type Capacity = Int where 1 <= it <= 1000, "A bin holds from 1 to 1,000 bottles."

pub data Bin { key id: BinId, name: Text, capacity: Capacity }
pub Bin is Json

pub data Party { key id: PartyId, name: Text, day: Date }
pub Party is Json

// `coup_de_coeur` is the one vintage that she has picked to head the list.
pub data Cellar {
  bistro: Text,
  wines: List<Wine>,
  bins: List<Bin> = [],
  parties: List<Party> = [],
  journal: Journal,
  last_id: Int = 0,
  is_sample: Bool = false,
  coup_de_coeur: VintageId? = none,
}

pub Cellar is Json

pub fn Cellar.new(bistro: Str) -> Cellar { Cellar { bistro, wines: [], journal: Journal() } }

pub fn Cellar.new_id(edit self) -> Int {
  @last_id += 1
  @last_id
}

pub fn Cellar.wine(self, id: WineId) -> edit Wine? { @wines.first_where(wine => wine.id == id) }
pub fn Cellar.bin(self, id: BinId) -> edit Bin? { @bins.first_where(bin => bin.id == id) }
pub fn Cellar.party(self, id: PartyId) -> edit Party? { @parties.first_where(it => it.id == id) }

pub fn Cellar.wine_of(self, vintage: VintageId) -> edit Wine? {
  @wines.first_where(wine => wine.vintage(vintage) is not none)
}

pub fn Cellar.vintage(self, id: VintageId) -> edit Vintage? { (try @wine_of(id)).vintage(id) }

pub fn Cellar.stock(self, id: VintageId) -> edit Stock fails Refusal {
  (@vintage(id) else fail Refusal.missing).stock
}

pub fn Cellar.keeps_days(self, id: VintageId) -> KeepDays fails Refusal {
  (@wine_of(id) else fail Refusal.missing).details.keeps_days
}

pub fn Cellar.total(self, amount: fn(Stock) -> Int) -> Int {
  @wines.sum(wine => wine.vintages.sum(vintage => amount(vintage.stock)))
}

pub fn Cellar.bottles_of(self, entry: Entry) -> Int {
  vintage = @vintage(entry.vintage) else panic("a vintage's entries are removed with it")
  entry.ml / vintage.stock.size
}

pub fn Cellar.titles(self) -> Titles { Titles(@wines.map(wine => wine.details)) }

pub fn Cellar.regions(self) -> List<Text> {
  var found = List<Text>()
  for wine in @wines {
    region = wine.details.region
    if not region.is_empty() and not found.has(region) { found.push(region) }
  }

  found.sorted()
}

// Returns a name as it is kept, and refuses a blank one.
pub fn tidy_name(typed: Str) -> Text {
  name = unicode.trim(typed)
  if name.is_empty() { fail Refusal.no_name }
  name
}

pub fn Cellar.rename(edit self, typed_name: Str) { @bistro = tidy_name(typed_name) }

// A magnum is sold apart from a bottle of the same wine, so it may have an entry of its own.
fn is_same_wine(a: Details, b: Details) -> Bool {
  unicode.name_key(a.name) == unicode.name_key(b.name)
    and unicode.name_key(a.producer) == unicode.name_key(b.producer)
    and (a.style, a.bottle_size) == (b.style, b.bottle_size)
}

fn Cellar.checked(self, typed: Details, replaces: WineId?) -> Details {
  if @wines.any(wine => replaces != wine.id and is_same_wine(wine.details, typed)) {
    fail Refusal.wine_exists
  }

  Details {
    ..typed,
    name: tidy_name(typed.name),
    producer: unicode.trim(typed.producer),
    region: unicode.trim(typed.region),
  }
}

pub fn Cellar.add_wine(edit self, typed: Details) -> WineId {
  claim keeps_opened(old self, self)

  details = @checked(typed, none)
  id = WineId(@new_id())
  @wines.push(Wine { id, details })
  id
}

pub fn Cellar.change_wine(edit self, id: WineId, typed: Details) {
  claim keeps_opened(old self, self)

  details = @checked(typed, id)
  edit wine = @wine(id) else fail Refusal.missing
  if details.bottle_size != wine.details.bottle_size and not wine.vintages.is_empty() {
    fail Refusal.bottle_size_is_fixed
  }

  wine.details = details
}

pub fn Cellar.list_by_the_glass(edit self, id: WineId, price: Price) {
  claim keeps_opened(old self, self)

  edit wine = @wine(id) else fail Refusal.missing
  wine.details.glass_price = price
}

// The forecast goes by `estimate` from now on. With none, it goes back to what the daybook says.
pub fn Cellar.set_pace(edit self, id: WineId, estimate: BottlesAMonth?) {
  claim keeps_opened(old self, self)

  edit wine = @wine(id) else fail Refusal.missing
  wine.prefers_estimate = estimate is not none
  wine.details.estimate = estimate else wine.details.estimate
}

pub fn check_can_remove_wine(wine: Wine) {
  if wine.vintages.any(it => it.stock.was_served()) { fail Refusal.wine_was_served }
}

pub fn Cellar.remove_wine(edit self, id: WineId) {
  claim succeeds
    == ((old self).wine(id) is some(wine) and every it in wine.vintages { not has_accounts(it) })
  claim keeps_what_was_served(old self, self)
  claim every wine in old @wines { wine.id == id or @wines.has(wine) }

  position = @wines.find_where(wine => wine.id == id) else fail Refusal.missing
  check_can_remove_wine(@wines[position])
  removed = @wines.remove(position)
  for vintage in removed.vintages {
    @journal.forget(vintage.id)
    if @coup_de_coeur == vintage.id { @coup_de_coeur = none }
  }
}

pub data VintageDetails { year: Year?, window: DrinkingWindow, price: Price }

fn check_vintage(wine: Wine, details: VintageDetails, replaces: VintageId?) {
  year = details.year else return
  if details.window.from < year { fail Refusal.ready_before_harvest }
  if wine.vintages.any(it => replaces != it.id and it.year == year) { fail Refusal.vintage_exists }
}

pub fn Cellar.add_vintage(edit self, wine_id: WineId, details: VintageDetails) -> VintageId {
  claim keeps_opened(old self, self)

  id = VintageId(@new_id())
  edit wine = @wine(wine_id) else fail Refusal.missing
  check_vintage(wine, details, none)
  VintageDetails { year, window, price } = details
  wine.vintages.push(Vintage { id, year, window, price, stock: Stock(wine.details.bottle_size) })
  wine.vintages.sort_by(vintage => vintage.year else 0)
  id
}

pub fn Cellar.change_vintage(edit self, id: VintageId, details: VintageDetails) {
  claim keeps_opened(old self, self)

  edit wine = @wine_of(id) else fail Refusal.missing
  check_vintage(wine, details, id)
  edit vintage = wine.vintage(id) else fail Refusal.missing
  (vintage.year, vintage.window, vintage.price) = (details.year, details.window, details.price)
  wine.vintages.sort_by(it => it.year else 0)
}

pub fn check_can_remove_vintage(vintage: Vintage) {
  if vintage.stock.was_served() { fail Refusal.vintage_was_served }
}

pub fn Cellar.remove_vintage(edit self, id: VintageId) {
  claim succeeds == ((old self).vintage(id) is some(was) and not has_accounts(was))
  claim keeps_what_was_served(old self, self)
  claim keeps_others_opened(old self, self, id)

  edit wine = @wine_of(id) else fail Refusal.missing
  position = wine.vintages.find_where(vintage => vintage.id == id) else fail Refusal.missing
  check_can_remove_vintage(wine.vintages[position])
  _ = wine.vintages.remove(position)
  @journal.forget(id)
  if @coup_de_coeur == id { @coup_de_coeur = none }
}
