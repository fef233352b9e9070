// Follows a piece's copper back through its cuts, to give its level whichever piece it was part of.
import ./booking { Booking }
import ./life { Life }
import ./physics { Activity, Physics }
import ./piece { Piece }
import ./timeline { Stay }
import ./units { Level }

// The pieces that one request is about and all of their ancestors, by id. A piece's start is worked
// out from its parent each time that it's loaded, so a correction reaches every descendant.
pub type Stock { pub readonly physics: Frozen<Physics>, now: Moment, lives: Map<Int, Life> }
  claim every id, life in @lives {
    life.piece.id == id and life.now == @now and identical(life.physics, @physics)
  }
  // A registered piece starts at the level that was stated for it.
  claim every _, life in @lives {
    if life.piece.parent_id is none {
      life.piece.initial_level is some(stated) and identical(life.start, Activity.of(stated))
    }
  }
  // A cut piece starts exactly as active as its parent's record has it at the cut.
  claim every _, life in @lives {
    if life.piece.parent_id is some(parent_id) {
      parent_id < life.piece.id
        and @lives.get(parent_id) is some(parent)
        and life.piece.exists_from >= parent.piece.exists_from
        and identical(life.start, parent.recorded_activity_at(life.piece.exists_from))
    }
  }

pub fn Stock.new(take physics: Physics, now: Moment) -> Stock {
  claim identical(result.physics.value, physics) and result.now == now

  Stock { physics: Frozen.of(physics), now, lives: Map() }
}

// A parent has to be added before its pieces, and to have a lower id.
pub fn Stock.add(edit self, take piece: Piece, take stays: List<Stay>, booking: Booking? = none) {
  require not @lives.has(piece.id)
  require piece.parent_id is not some(parent_id) or parent_id < piece.id

  claim @lives.get(piece.id) is some(life)
    and life.piece == piece
    and life.stays == stays
    and life.booking == booking
  claim identical(@physics, old @physics) and @now == old @now
  claim every other: Int {
    if other != piece.id { identical(@lives.get(other), (old @lives).get(other)) }
  }

  id = piece.id
  start = if piece.parent_id is some(parent_id) {
    @life(parent_id).recorded_activity_at(piece.exists_from)
  } else {
    Activity.of(piece.initial_level else panic("a piece with no parent has an initial level"))
  }

  @lives[id] = Life(piece, stays, booking, @now, @physics, start)
}

pub fn Stock.life(self, id: Int) -> read Life {
  claim @lives.get(id) is some(life) and identical(result, life)

  @lives.get(id) else panic("a piece is loaded before it's asked about")
}

// The piece that held this one's copper at a moment: itself, or before it was cut out, an ancestor.
// There's none before their history begins.
pub spec fn Stock.holder(self, id: Int, at: Moment) -> Life? {
  decreases id - Int.min_value()

  claim if result is some(life) { life.piece.exists_from <= at }

  life = try @lives.get(id)
  if at >= life.piece.exists_from { return life }
  parent_id = try life.piece.parent_id
  @holder(parent_id, at)
}

// Before a piece was cut out, its level is its ancestor's. It has none before their history begins,
// or after it's been cut itself.
pub fn Stock.level_at(self, id: Int, at: Moment) -> Level? {
  spec is_gone = @life(id).piece.cut_at is some(cut_at) and at > cut_at
  claim if not is_gone and @holder(id, at) is some(life) {
    result == some(life.activity_at(at).level())
  } else {
    result is none
  }

  if @life(id).piece.cut_at is some(cut_at) and at > cut_at { return none }

  var then = id
  while at < @life(then).piece.exists_from {
    invariant identical(@holder(then, at), @holder(id, at))

    then = try @life(then).piece.parent_id
  }

  @life(then).activity_at(at).level()
}

// Whether a piece's copper has this level at a moment, whichever piece it's part of then.
pub spec fn Stock.has_level(self, id: Int, at: Moment, level: Level) -> Bool {
  @holder(id, at) is some(life) and life.activity_at(at).level() == level
}

// Returns the highest level that a piece's copper has from `from` to `until`, in it or an ancestor.
pub fn Stock.peak_level(self, id: Int, from: Moment, until: Moment) -> Level {
  require from <= until and @life(id).piece.exists_from <= until

  claim result >= @life(id).activity_at(until).level()
  claim every at: Moment {
    if from <= at < until and @holder(id, at) is some(life) and (at == from or life.turns_at(at)) {
      result >= life.activity_at(at).level()
    }
  }

  claim any at: Moment { from <= at <= until and @has_level(id, at, result) }

  var highest = @life(id).activity_at(until).level()
  var then = id, end = until
  spec var peak_at = until
  loop {
    invariant from <= peak_at <= until and @has_level(id, peak_at, highest)
    invariant highest >= @life(id).activity_at(until).level()
    invariant @lives.get(then) is some(held) and held.piece.exists_from <= end <= until

    // The time from `end` on has been looked at, and `then` or its ancestors held the copper
    // before.
    invariant every at: Moment {
      if at < end { identical(@holder(id, at), @holder(then, at)) }
    }

    invariant every at: Moment {
      if from <= at
          and end <= at < until
          and @holder(id, at) is some(held)
          and (at == from or held.turns_at(at)) {
        highest >= held.activity_at(at).level()
      }
    }

    life = @life(then)
    prove every at: Moment {
      if life.piece.exists_from <= at < end { identical(@holder(id, at), some(life)) }
    }

    points = life.turning_points(max(from, life.piece.exists_from), end)
    spec before = highest
    for done, at in points {
      invariant from <= peak_at <= until and @has_level(id, peak_at, highest)
      invariant highest >= before
      invariant every seen in points[..done] { highest >= life.activity_at(seen).level() }

      level = life.activity_at(at).level()
      if level > highest {
        highest = level
        spec peak_at = at
      }
    }

    prove every at: Moment {
      if from <= at and life.piece.exists_from <= at < end and (at == from or life.turns_at(at)) {
        points.has(at)
      }
    }

    prove every at: Moment {
      if from <= at and life.piece.exists_from <= at < end and (at == from or life.turns_at(at)) {
        highest >= life.activity_at(at).level()
      }
    }

    prove every at: Moment {
      if at < life.piece.exists_from {
        if life.piece.parent_id is some(parent_id) {
          identical(@holder(then, at), @holder(parent_id, at))
        } else {
          @holder(then, at) is none
        }
      }
    }

    end = life.piece.exists_from
    if end <= from { break }
    then = life.piece.parent_id else break
  }

  highest
}
