// A cut that accounts for all of a piece's copper.
import json { Json }
import ./piece { Piece }
import ./units { Grams, Label, Weight }

pub data Portion { label: Label, grams: Weight }
pub Portion is Json

// With one portion, it's the loss from machining. With none, the whole piece is scrapped.
pub type Cut {
  pub readonly parent: Piece,
  pub readonly portions: List<Portion>,
  pub readonly scrap_grams: Grams,
}
  claim @portions.sum(portion => portion.grams.units) + @scrap_grams.units == @parent.grams.units
  // No copper comes from nowhere.
  claim every portion in @portions { portion.grams <= @parent.grams }

// Returns none unless the portions and the scrap weigh exactly what the parent does.
pub fn Cut.of(take parent: Piece, take portions: List<Portion>, scrap_grams: Grams) -> Cut? {
  claim (result is not none)
    == (portions.sum(portion => portion.grams.units) + scrap_grams.units == parent.grams.units)
  claim if result is some(cut) {
    cut.parent == parent and cut.portions == portions and cut.scrap_grams == scrap_grams
  }

  milligrams = portions.sum(portion => portion.grams.units) + scrap_grams.units
  if milligrams != parent.grams.units { return none }
  Cut { parent, portions, scrap_grams }
}
