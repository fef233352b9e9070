// Answers how long a planned workshop visit can last. Nothing is saved.
import error
import json { Json }
import server/db { Tx }
import server/http
import server/verbs { Verbs }
import ../access { Crew }
import ../assignments
import ../checks
import ../fit { Part }
import ../life { Life }
import ../physics { Physics }
import ../records
import ../timeline
import ../units { Level, Minutes }
import ../visit { Visit }

pub fn add_routes(edit router: http.Router<Text>) {
  router.query("GET /pieces/:id/visit", plan_visit)
}

// queries.stet lets in this record's fields, and would refuse those of one that it doesn't list.
// The travel times have no default, since leaving them out would make the answer too generous.
pub data Plan {
  workshop_id: Int,
  outbound_minutes: Minutes,
  return_minutes: Minutes,
  travel_id: Int? = none,
  home_id: Int? = none,
  leaves_at: Moment? = none,
  part_id: Int? = none,
}

// An empty value is refused, since a script's unset `part_id` would pass for the piece's own part.
pub Plan is http.Query { null_is_none = false }

type Bound = level_limit | installation_day

// `projected_level` is after the longest visit, or after the travel alone if that misses the limit.
data Allowance {
  part_id: Int,
  limited_by: Bound,
  longest_minutes: Int? = none,
  leave_workshop_by: Moment? = none,
  projected_level: Level? = none,
}

Allowance is Json { writes_null = true }

fn plan_visit(_: Crew, edit tx: Tx, id: Int, plan: Plan) -> Allowance {
  piece = records.load_piece(edit tx, id)
  checks.piece_is_uncut(piece)
  own_id = assignments.of_piece(edit tx, id)?.part_id
  part = plan.load_part(edit tx, own_id)
  checks.places_are_listed(edit tx, [plan.workshop_id, plan.travel_id, plan.home_id])

  loaded = records.load_stock(edit tx, [id], Clock.now())
  plan.check_is_possible(loaded.life(id), part)

  planned = plan.visit(loaded.life(id), part)
  if own_id is some(other) and other != part.id {
    return shorter_allowance(loaded.physics, planned, records.load_part(edit tx, other))
  }

  allowance(loaded.physics, planned)
}

// The part that the plan names, or else the piece's own.
fn Plan.load_part(self, edit tx: Tx, own_id: Int?) -> Part {
  part_id = @part_id
    else own_id
    else fail error.conflict("The piece isn't assigned, so name a part_id.", code: "no_part")
  records.load_part(edit tx, part_id)
}

fn Plan.check_is_possible(self, life: Life, part: Part) {
  if @leaves_at is some(at) and at < life.present() {
    fail error.bad_request("That time has passed.", code: "in_the_past")
  }

  if life.piece.grams < part.grams { fail checks.too_light() }
}

// Fills in what the plan leaves out.
fn Plan.visit(self, life: Life, part: Part) -> Visit {
  now = life.present()
  leaves_at = @leaves_at else now
  Visit {
    part,
    leaves_at,
    leaves_with: life.activity_at(leaves_at),
    workshop_id: @workshop_id,
    travel_id: @travel_id,
    home_id: @home_id else life.booking?.home_id else timeline.stay_at(life.stays, now)?.place_id,
    outbound_minutes: @outbound_minutes,
    return_minutes: @return_minutes,
  }
}

// For a piece that's assigned to one part, and planned for another.
fn shorter_allowance(physics: Physics, planned: Visit, own_part: Part) -> Allowance {
  spec for_own = Visit { ..planned, part: own_part }

  // It's the named part's only if the piece's own would allow more.
  claim result
    == if allowance(physics, for_own).longest_minutes is some(own_minutes)
        and (allowance(physics, planned).longest_minutes is not some(minutes)
          or minutes < own_minutes) {
            allowance(physics, planned)
          } else {
            allowance(physics, for_own)
          }

  // It never runs past a visit that's safe for the one part, or for the other.
  claim if result.longest_minutes is some(minutes) {
    (any longest: Int { minutes <= longest and for_own.is_safe(physics, longest) })
      and any longest: Int { minutes <= longest and planned.is_safe(physics, longest) }
  }

  named = allowance(physics, planned)
  own = allowance(physics, Visit { ..planned, part: own_part })
  if (named.longest_minutes else -1) < (own.longest_minutes else -1) { named } else { own }
}

fn allowance(physics: Physics, planned: Visit) -> Allowance {
  claim (result.longest_minutes is none) == not planned.is_safe(physics, 0)
  claim if result.longest_minutes is some(minutes) {
    minutes >= 0
      and planned.is_safe(physics, minutes)
      and not planned.is_safe(physics, minutes + 1)
      and result.leave_workshop_by == some(planned.departs_at(minutes))
  } else {
    result.leave_workshop_by is none
  }

  // It names the day exactly when the shortest visit that's refused would be home too late.
  claim (result.limited_by is :installation_day)
    == not planned.is_in_time(if result.longest_minutes is some(minutes) { minutes + 1 } else { 0 })

  part_id = planned.part.id
  spare = planned.spare_minutes()
  if spare < 0 { return Allowance { part_id, limited_by: :installation_day } }

  longest = planned.longest_minutes(physics)
  Allowance {
    part_id,
    limited_by: if longest == spare { :installation_day } else { :level_limit },
    longest_minutes: longest,
    leave_workshop_by: longest.map(
      minutes => planned.leaves_at + 1m * (planned.outbound_minutes + minutes)
    ),
    projected_level: planned.level_after(physics, longest else 0),
  }
}
