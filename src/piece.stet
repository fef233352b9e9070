// A piece of copper, as the database has it.
import sql { Row }
import ./units { Grams, StatedLevel, Weight }

// A piece was either registered, with an initial level, or cut from a parent. It exists until it's
// cut itself.
pub data Piece is Row {
  id: Int,
  label: Text,
  grams: Weight,
  exists_from: Moment,
  initial_level: StatedLevel?,
  parent_id: Int?,
  cut_at: Moment?,
  scrap_grams: Grams?,
  recorded_by: Int,
}
