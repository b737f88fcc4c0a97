// The wines of the sample cellar. Their growers are made up.
import ./stock { Count }
import ./wine { Details, Price, Style }

// Years are counted from the present one, so the sample never goes out of date. `bottles` is how
// many there were three months ago.
pub data SampleVintage {
  year: Int?,
  from: Int,
  through: Int,
  price: Price,
  bin: Text,
  bottles: Count,
  is_kept: Bool,
}

// The last three fields are how many bottles, glasses and kitchen ladles go in 90 days.
pub data SampleWine {
  details: Details,
  vintages: List<SampleVintage> = [],
  sales: Int = 0,
  glasses: Int = 0,
  ladles: Int = 0,
}

fn wine(name: Str, producer: Str, region: Str, style: Style, glass: Price? = none) -> SampleWine {
  keeps_days = if style == :sweet { 21 } else { 4 }
  SampleWine { details: Details { name, producer, region, style, glass_price: glass, keeps_days } }
}

fn SampleWine.goes(take self, sales: Int, glasses: Int = 0, ladles: Int = 0) -> SampleWine {
  SampleWine { ..self, sales, glasses, ladles }
}

fn SampleWine.has(
  take self,
  year: Int?,
  window: (Int, Int),
  price: Price,
  bin: Str,
  bottles: Count,
  is_kept: Bool = false,
) -> SampleWine {
  @vintages.push(SampleVintage {
    year,
    from: window.0,
    through: window.1,
    price,
    bin,
    bottles,
    is_kept,
  })

  self
}

pub fn sample_wines() -> List<SampleWine> {
  [
    wine("Champagne Brut Réserve", "Veuve Aubertin", "Champagne", :sparkling)
      .goes(6)
      .has(none, (-1, 2), 78, "A1", 44),
    wine("Muscadet sur Lie", "Clos de la Haie Vive", "Loire", :white, glass: 6.50)
      .goes(4, 52, 14)
      .has(-3, (-2, 0), 29, "A2", 36)
      .has(-2, (-1, 2), 29, "A2", 24),
    wine("Sancerre Les Caillottes", "Domaine Perrault-Giroux", "Loire", :white)
      .goes(11)
      .has(-4, (-3, 1), 48, "A3", 17)
      .has(-1, (1, 5), 52, "A3", 36),
    wine("Meursault", "Hélène Vaudrey", "Burgundy", :white)
      .goes(2)
      .has(-8, (-4, 3), 115, "B1", 10)
      .has(-5, (-1, 7), 108, "B1", 12),
    wine("Bandol Rosé", "Mas des Restanques", "Provence", :rose)
      .goes(4, 1)
      .has(-3, (-2, 0), 42, "B2", 28)
      .has(-2, (-1, 2), 44, "B2", 12),
    wine("Morgon Côte du Py", "Domaine des Trois Vents", "Beaujolais", :red, glass: 9)
      .goes(5, 63)
      .has(-6, (-4, 1), 44, "B3", 40)
      .has(-4, (-2, 4), 42, "C1", 48)
      .has(-1, (1, 8), 42, "C2", 48),
    wine("Chinon Vieilles Vignes", "Luc et Anne Marteau", "Loire", :red)
      .goes(4)
      .has(-9, (-6, 0), 46, "C3", 10)
      .has(-6, (-4, 1), 39, "C3", 34)
      .has(-3, (1, 9), 41, "D1", 18),
    wine("Côtes du Rhône", "La Ferme Saint-Roch", "Rhône", :red, glass: 6)
      .goes(5, 50, 26)
      .has(-4, (-3, 0), 26, "D1", 12)
      .has(-2, (-1, 2), 27, "D1", 22),
    wine("Saint-Pourçain", "Cave du Vieux Pressoir", "Auvergne", :red)
      .goes(3)
      .has(-6, (-5, -1), 28, "B3", 9),
    wine("Saint-Julien", "Château Haut-Lestac", "Bordeaux", :red)
      .goes(2)
      .has(-17, (-8, 8), 140, "D2", 6)
      .has(-12, (-4, 12), 110, "D2", 10)
      .has(-5, (2, 20), 95, "D2", 18),
    wine("Cornas Les Terrasses", "Joachim Serre", "Rhône", :red).has(-3, (2, 14), 84, "D3", 24),
    wine("Sauternes", "Château Belle-Brume", "Bordeaux", :sweet, glass: 14)
      .goes(0, 14)
      .has(-11, (-6, 15), 72, "B1", 15),
    wine("Gros Plant", "Clos de la Haie Vive", "Loire", :white)
      .goes(0, 0, 19)
      .has(-5, (-4, -2), 22, "D3", 14, is_kept: true),
  ]
}
