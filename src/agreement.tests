// The lists of actions on which the service has to agree with model.tests. trial.tests takes them.
import ./lab { cavern, road }
import ./main
import ./model { Kind }
import ./trial { Action, Errand, Needs, Outing, Pick, PlaceId, compare_with_model }

with main

type Actions = List<Action> where it.size <= 30

test "the service agrees with a plain model" (actions: Actions) {
  set_time_limit(5m)
  compare_with_model(actions)
}

// Generated lists are mostly short, and a piece needs many actions to get a tangled history.
test "the service agrees with a plain model over a long run" (actions: [Action; 60]) {
  set_time_limit(10m)
  compare_with_model(actions)
}

// A cut into two, after which the crew may move one of the newest pieces.
data Generation { piece: Pick, when: Pick, moved: (Pick, PlaceId)? }

// Actions of every kind seldom cut one stay again and again, and then strike it out.
test "no piece has credit for a struck stay, however often its copper was cut" (
  generations: [Generation; 6],
  strikes: [(u8, Pick); 4],
) {
  set_time_limit(5m)
  var actions = List<Action>()
  for step in generations.sorted_by(one => -one.when) {
    actions.push(:cut(u8(step.piece % 3), step.when, 2, 0, 0))
    if step.moved is some((piece, place)) {
      actions.push(:move(u8(piece), :trip, place, max(step.when - 1, 0)))
    }
  }

  compare_with_model(actions + strikes.map(((piece, stay)) => Action.strike_stay(piece, stay)))
}

// The newest piece has always been underground. It's given to one part, and planned for another.
test "a visit is safe for the piece's own part, whatever part it names" (
  limits: (Pick, Pick),
  is_sooner: (Bool, Bool),
  outings: [Outing; 4],
) {
  set_time_limit(5m)
  var actions = List<Action>()
  for (limit, soon) in [(limits.0, is_sooner.0), (limits.1, is_sooner.1)] {
    actions.push(:assign_new(Needs { grams: 0, limit, day: if soon { 4 } else { 1 } }, 0))
  }

  compare_with_model(actions + outings.map(outing => Action.plan_visit(0, 0, outing)))
}

// What happens to the newest piece once it's booked.
type Event =
  | waits(is_a_day: Bool)
  | goes_to_workshop(kind: Kind, when: Pick)
  | goes_home(kind: Kind, when: Pick)
  | goes_elsewhere(kind: Kind, place: PlaceId, when: Pick)
  | is_lost(when: Pick)
  | is_cut(when: Pick)
  | is_booked_again(Errand)
  | is_planned_for(Outing)
  | is_named(Needs)
  | has_its_part_changed(Needs)
  | has_its_day_moved(to: Pick)

// Actions of every kind seldom keep to one piece for a whole visit.
test "the service agrees with a plain model all through a booked visit" (
  errand: Errand,
  events: [Event; 10],
) {
  set_time_limit(5m)
  var actions: List<Action> = [
    :assign_new(Needs { grams: 0, limit: 0, day: 1 }, 0),
    :book(0, errand),
  ]
  for event in events {
    actions.push(match event {
      :waits(is_a_day) => :pass_time(is_a_day)
      :goes_to_workshop(kind, when) => :move(0, kind, errand.workshop, when)
      :goes_home(kind, when) => :move(0, kind, errand.home, when)
      :goes_elsewhere(kind, place, when) => :move(0, kind, place, when)
      :is_lost(when) => :end_stay(0, 0, when)
      :is_cut(when) => :cut(0, when, 2, 0, 0)
      :is_booked_again(again) => :book(0, again)
      :is_planned_for(outing) => :plan_visit(0, none, outing)
      :is_named(needs) => :assign_new(needs, 0)
      :has_its_part_changed(needs) => :change_part(0, needs)
      :has_its_day_moved(to) => :move_day(0, to)
    })
  }

  compare_with_model(actions)
}

// The newest piece has been at one place for 30 hours, and is booked again and again.
test "no booking is accepted for a piece that's held up, and none is refused as if it were" (
  kind: Kind,
  place: PlaceId,
  is_assigned: Bool,
  errands: [Errand; 6],
) {
  set_time_limit(5m)
  var actions = List<Action>()
  if is_assigned {
    actions.push(:assign_new(Needs { grams: 0, limit: 0, day: 1 }, 0))
  }

  actions.push(:move(0, kind, place, 4))
  compare_with_model(actions + errands.map(errand => Action.book(0, errand)))
}

// The newest piece is booked and assigned, and then remains where it was. Its place's rate is
// corrected to be the same as the workshop's, then higher and then lower.
test "a piece that's held up gets credit just while its place is no worse than the workshop" {
  set_time_limit(5m)
  (kind, place, shop) = (each(Kind.all), each(1..=4), each(1..=3))
  errand = Errand {
    workshop: shop,
    travel: road,
    home: cavern,
    leaves: 0,
    outbound: 0,
    work: 4,
    back: 0,
  }

  compare_with_model([
    :move(0, kind, place, 1),
    :book(0, errand),
    :assign_new(Needs { grams: 0, limit: 0, day: 1 }, 0),
    :pass_time(false),
    :pass_time(false),
    :set_rate(shop, 2),
    :set_rate(place, 2),
    :set_rate(place, 3),
    :cut(0, 0, 2, 0, 0),
    :set_rate(place, 1),
  ])
}

// Actions of every kind seldom put several assigned parts on one day, and then move it.
test "a day is only moved if every one of its pieces fits the new one" (
  limits: [Pick; 3],
  errand: Errand?,
  days: [Pick; 4],
) {
  set_time_limit(5m)
  var actions = List<Action>()
  for limit in limits {
    actions.push(:assign_new(Needs { grams: 0, limit, day: 1 }, none))
  }

  if errand is some(booked) { actions.push(:book(1, booked)) }
  compare_with_model(actions + days.map(to => Action.move_day(0, to)))
}
