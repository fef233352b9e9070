// Decides whether a piece may become a detector part, and which of several is the cleanest.
import sql { Row }
import time { Date }
import ./piece { Piece }
import ./stock { Stock }
import ./units { Level, StatedLevel, Weight }

pub data Part is Row {
  id: Int,
  name: Text,
  grams: Weight,
  level_limit: StatedLevel,
  installs_on: Date,
}

pub fn Part.day_starts(self) -> Moment { @installs_on.start_of_day() }
pub fn Part.day_ends(self) -> Moment { @day_starts() + 24h }

// Returns the highest level that the piece's copper has on the part's installation day.
pub fn projected_level(stock: Stock, id: Int, part: Part) -> Level {
  spec morning = part.installs_on.start_of_day()
  spec evening = morning + 24h

  // A piece can't pass by being clean for just part of the day, or by being cut during it.
  claim every at: Moment {
    if morning <= at <= evening
        and stock.holder(id, at) is some(life)
        and (at == morning or at == evening or life.turns_at(at)) {
      if stock.life(id).piece.exists_from <= evening { result >= life.activity_at(at).level() }
    }
  }

  // Nor is it held to a level that it doesn't have that day.
  claim if stock.life(id).piece.exists_from <= evening {
    any at: Moment { morning <= at <= evening and stock.has_level(id, at, result) }
  }

  // For a piece that began after the day, and so never fits, the search runs on to its first
  // moment.
  stock.peak_level(id, part.day_starts(), max(part.day_ends(), stock.life(id).piece.exists_from))
}

// A piece that may be assigned to a part. Saving an assignment takes one of these.
pub type Fit { pub readonly part: Part, pub readonly piece: Piece, pub readonly level: Level }
  claim @level <= @part.level_limit
  claim @piece.grams >= @part.grams and @piece.cut_at is none
  // Copper that came later has no level that day, and can't be what was installed.
  claim @piece.exists_from < @part.installs_on.start_of_day() + 24h

pub type Verdict = fits(Fit) | too_late | already_cut | too_light | away | over_limit

pub fn judge(stock: Stock, id: Int, part: Part) -> Verdict {
  spec judged = stock.life(id).piece

  // It goes by the piece's record and booking, so it doesn't matter when the record was made.
  claim (result is :fits(_))
    == (judged.exists_from < part.installs_on.start_of_day() + 24h
      and judged.cut_at is none
      and judged.grams >= part.grams
      and (stock.life(id).booking is not some(booked)
        or booked.home_by() <= part.installs_on.start_of_day())
      and projected_level(stock, id, part) <= part.level_limit)
  claim if result is :fits(fit) {
    fit.part == part and fit.piece == judged and fit.level == projected_level(stock, id, part)
  }

  piece = stock.life(id).piece
  if piece.exists_from >= part.day_ends() { return :too_late }
  if piece.cut_at is not none { return :already_cut }
  if piece.grams < part.grams { return :too_light }
  if stock.life(id).booking is some(booked) and booked.home_by() > part.day_starts() {
    return :away
  }

  level = projected_level(stock, id, part)
  if level > part.level_limit { return :over_limit }
  :fits(Fit { part, piece, level })
}

// Of pieces that are equally clean, the lightest wastes the least. After that it's the first
// recorded.
pub fn cleanest(stock: Stock, ids: [Int], part: Part) -> Fit? {
  claim if result is some(chosen) {
    any id in ids { judge(stock, id, part) == :fits(chosen) }
  }

  // A part is never refused, or given dirtier copper, while a better piece is on offer.
  claim every id in ids {
    if judge(stock, id, part) is :fits(other) {
      result is some(chosen) and chosen.level <= other.level
    }
  }

  // No equally clean piece is lighter, or as light and recorded earlier.
  claim every id in ids {
    if judge(stock, id, part) is :fits(other)
        and result is some(chosen)
        and chosen.level == other.level {
      chosen.piece.grams <= other.piece.grams
        and if chosen.piece.grams == other.piece.grams { chosen.piece.id <= id }
    }
  }

  var best: Fit? = none
  for id in ids {
    :fits(fit) = judge(stock, id, part) else continue
    if best is not some(leader) or fit.beats(leader) { best = fit }
  }

  best
}

fn Fit.beats(self, other: Fit) -> Bool {
  (@level, @piece.grams, @piece.id) < (other.level, other.piece.grams, other.piece.id)
}
