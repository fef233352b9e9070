// The stays and gaps that a piece's copper has been through, with the level that each one left.
import json { Json }
import ./life { Life, lived_through }
import ./stock { Stock }
import ./timeline { Span, Stay }
import ./units { Level, Rate }

// A line of a piece's history. It has no stay if it's a gap, and its level is the one at `until`.
pub data Entry { piece_id: Int, from: Moment, until: Moment, stay: Stay?, rate: Rate, level: Level }
pub Entry is Json { writes_null = true }

// Returns all of a piece's time so far, and its ancestors' before that, oldest first.
pub fn of_piece(stock: Stock, id: Int) -> List<Entry> {
  var lineage: List<Int> = [id]
  while stock.life(lineage[lineage.size - 1]).piece.parent_id is some(parent_id) {
    lineage.push(parent_id)
  }

  lineage.reversed().flat_map(each_id => entries_of(stock.life(each_id)))
}

spec fn is_last_line(life: Life, entry: Entry, spans: [Span]) -> Bool {
  spans.last() is some(span)
    and entry.piece_id == life.piece.id
    and entry.from == span.from
    and entry.until == span.until
    and entry.stay == span.stay
    and entry.rate == life.physics.counted_rate(span.stay?.place_id)
    and entry.level == lived_through(life.physics, life.start, spans).level()
}

fn entries_of(life: Life) -> List<Entry> {
  // There's a line for each span, with the rate that it counted at and the level that it left.
  spec lived = timeline.spans(
    life.stays,
    life.piece.exists_from,
    life.piece.cut_at else max(life.now, life.piece.exists_from),
  )
  claim result.size == lived.size
  claim every i, entry in result { is_last_line(life, entry, lived[..i + 1]) }

  var entries = List<Entry>(), activity = life.start
  spans = timeline.spans(life.stays, life.piece.exists_from, life.piece.cut_at else life.present())
  for done, span in spans {
    invariant identical(activity, lived_through(life.physics, life.start, spans[..done]))
    invariant entries.size == done

    activity = life.physics.after(activity, span.place_id(), span.until - span.from)
    entries.push(Entry {
      piece_id: life.piece.id,
      from: span.from,
      until: span.until,
      stay: span.stay,
      rate: life.physics.rate_at(span.place_id()),
      level: activity.level(),
    })
  }

  entries
}
