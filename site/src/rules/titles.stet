// What each wine is called, which depends on the others in the book.
import unicode
import ./wine { Details, Style, Vintage, usual_size }

// `shared_names` has each name, as it was typed, that wines of different styles go by.
pub type Titles { shared_names: Set<Text> }

spec fn has_namesake(wine: Details, wines: [Details]) -> Bool {
  any other in wines {
    unicode.name_key(other.name) == unicode.name_key(wine.name) and other.style != wine.style
  }
}

pub fn Titles.new(wines: [Details]) -> Titles {
  claim every wine in wines { result.gives_style(wine) == has_namesake(wine, wines) }

  kinds = Set.of(wines.map(wine => (unicode.name_key(wine.name), wine.style)))
  shared = wines.filter(wine => {
    name_key = unicode.name_key(wine.name)
    Style.all.any(style => style != wine.style and kinds.has((name_key, style)))
  })

  Titles { shared_names: Set.of(shared.map(wine => wine.name)) }
}

fn Titles.gives_style(self, wine: Details) -> Bool { @shared_names.has(wine.name) }

// These two are for her screens.
pub fn Titles.of_wine(self, wine: Details) -> Text { wine.name + @note(wine) }

pub fn Titles.of_vintage(self, wine: Details, vintage: Vintage) -> Text {
  "{wine.name} {vintage.name()}{@note(wine)}"
}

// A magnum may have the same name as the bottle, so a title gives any size but the usual one.
fn Titles.note(self, wine: Details) -> Text {
  var parts = List<Text>()
  if @gives_style(wine) { parts.push(wine.style.word) }
  if wine.bottle_size != usual_size { parts.push("{wine.bottle_size} ml") }
  if parts.is_empty() { "" } else { " ({parts.join(", ")})" }
}

// This is for the guests, under "Au verre" and "Coup de cœur", where no heading gives the style.
pub fn Titles.for_guests(self, wine: Details, vintage: Vintage) -> Text {
  name = if @gives_style(wine) { "{wine.name} {wine.style.french}" } else { wine.name }
  "{name} {vintage.name()}"
}

// Two wines of one name and different styles never read the same, to her or to a guest.
pub proof fn tells_namesakes_apart(wines: [Details], a: Details, b: Details, vintage: Vintage) {
  require wines.has(a) and wines.has(b) and a.name == b.name and a.style != b.style
  claim Titles(wines).of_wine(a) != Titles(wines).of_wine(b)
  claim Titles(wines).of_vintage(a, vintage) != Titles(wines).of_vintage(b, vintage)
  claim Titles(wines).for_guests(a, vintage) != Titles(wines).for_guests(b, vintage)

  prove Titles(wines).gives_style(a) and Titles(wines).gives_style(b)
  prove "{a.name} {a.style.french}" != "{b.name} {b.style.french}"
}
