// Decides whether a piece may become a detector part, and which of several is the cleanest.
import sql { Row }
import time { Date }
import ./physics { Physics }
import ./stock { Life, Piece, Stock }
import ./timeline
import ./units { Level, StatedLevel, Weight }

pub data Part is Row {
  id: Int,
  name: Text,
  grams: Weight,
  level_limit: StatedLevel,
  installs_on: Date,
}

pub fn Part.day_starts(self) -> Moment { @installs_on.start_of_day() }
pub fn Part.day_ends(self) -> Moment { @day_starts() + 24h }

// Returns the piece's highest level on the part's installation day. A level only rises or only
// falls within a span, so the highest is at the edge of one.
pub fn projected_level(physics: Physics, life: Life, part: Part) -> Level {
  // A piece can't pass by being clean for just the morning, or just the evening.
  claim if life.piece.exists_from <= part.day_starts() {
    result >= life.activity_at(physics, part.day_starts()).level()
      and result >= life.activity_at(physics, part.day_ends()).level()
  }

  from = life.present(part.day_starts())
  var highest = life.activity_at(physics, from).level()
  for span in timeline.spans(life.stays, from, life.present(part.day_ends())) {
    highest = max(highest, life.activity_at(physics, span.until).level())
  }

  highest
}

// A piece that may be assigned to a part. Saving an assignment takes one of these.
pub type Fit { pub readonly part: Part, pub readonly piece: Piece, pub readonly level: Level }
  claim @level <= @part.level_limit
  claim @piece.grams >= @part.grams and @piece.cut_at is none

pub type Verdict = fits(Fit) | too_late | already_cut | too_light | over_limit

pub fn judge(physics: Physics, life: Life, part: Part, now: Moment) -> Verdict {
  claim (result is :fits(_))
    == (now < part.day_ends()
      and life.piece.cut_at is none
      and life.piece.grams >= part.grams
      and projected_level(physics, life, part) <= part.level_limit)
  claim if result is :fits(fit) {
    fit.part == part
      and fit.piece == life.piece
      and fit.level == projected_level(physics, life, part)
  }

  if now >= part.day_ends() { return :too_late }
  if life.piece.cut_at is not none { return :already_cut }
  if life.piece.grams < part.grams { return :too_light }
  level = projected_level(physics, life, part)
  if level > part.level_limit { return :over_limit }
  :fits(Fit { part, piece: life.piece, level })
}

// Of pieces that are equally clean, the lightest wastes the least. After that it's the first
// listed.
pub fn cleanest(stock: Stock, ids: [Int], part: Part, now: Moment) -> Fit? {
  claim if result is some(chosen) {
    any id in ids {
      judge(stock.physics, stock.life(id), part, now) == :fits(chosen)
    }
  }

  // A part is never refused, or given dirtier copper, while a better piece is on offer.
  claim every id in ids {
    if judge(stock.physics, stock.life(id), part, now) is :fits(other) {
      result is some(chosen) and chosen.level <= other.level
    }
  }

  var best: Fit? = none
  for id in ids {
    :fits(fit) = judge(stock.physics, stock.life(id), part, now) else continue
    if best is not some(leader) or fit.beats(leader) { best = fit }
  }

  best
}

fn Fit.beats(self, other: Fit) -> Bool {
  @level < other.level or (@level == other.level and @piece.grams < other.piece.grams)
}
