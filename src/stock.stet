// Pieces of copper, with all that's needed to work out their levels.
import json { Json }
import sql { Row }
import ./physics { Activity, Physics }
import ./timeline { Stay }
import ./units { Level, Rate, StatedLevel, Weight }

pub data Piece is Row {
  id: Int,
  label: Text,
  grams: Weight,
  exists_from: Moment,
  initial_level: StatedLevel,
  recorded_by: Int,
}

// A piece, its stays and its activity when they began.
pub type Life { pub readonly piece: Piece, pub readonly stays: List<Stay>, start: Activity }

// For a time to come, the piece remains on its open stay, or else in a gap.
pub fn Life.activity_at(self, physics: Physics, at: Moment) -> Activity {
  require at >= @piece.exists_from

  var activity = @start
  for span in timeline.spans(@stays, @piece.exists_from, at) {
    activity = physics.after(activity, span.place_id(), span.until - span.from)
  }

  activity
}

// Another copy of the server may have recorded the piece by a clock that's ahead of this one.
pub fn Life.present(self, now: Moment) -> Moment { max(now, @piece.exists_from) }

// The pieces that one request is about, by id.
pub type Stock { pub readonly physics: Physics, lives: Map<Int, Life> }

pub fn Stock.new(take physics: Physics) -> Stock { Stock { physics, lives: Map() } }

pub fn Stock.add(edit self, take piece: Piece, take stays: List<Stay>) {
  id = piece.id
  start = Activity.of(piece.initial_level)
  @lives[id] = Life { piece, stays, start }
}

pub fn Stock.life(self, id: Int) -> read Life {
  @lives.get(id) else panic("a piece is loaded before it's asked about")
}

// Returns none for a time before the piece's history begins.
pub fn Stock.level_at(self, id: Int, at: Moment) -> Level? {
  life = @life(id)
  if at < life.piece.exists_from { return none }
  life.activity_at(@physics, at).level()
}

// A line of a piece's history. It has no stay if it's a gap, and its level is the one at `until`.
pub data Entry { piece_id: Int, from: Moment, until: Moment, stay: Stay?, rate: Rate, level: Level }
pub Entry is Json { writes_null = true }

// Returns all of a piece's time so far, oldest first.
pub fn Stock.history(self, id: Int, now: Moment) -> List<Entry> {
  life = @life(id)
  var entries = List<Entry>(), activity = life.start
  for span in timeline.spans(life.stays, life.piece.exists_from, life.present(now)) {
    activity = @physics.after(activity, span.place_id(), span.until - span.from)
    entries.push(Entry {
      piece_id: life.piece.id,
      from: span.from,
      until: span.until,
      stay: span.stay,
      rate: @physics.rate_at(span.place_id()),
      level: activity.level(),
    })
  }

  entries
}
