import ./examples {
  cavern, day, example_booking, example_physics, example_stay, flight, road, workshop,
}
import ./timeline { Kind }

// It leaves on day 10, is in the workshop from day 11 to 13, and is home on day 14.
fn statuses(kind: Kind, place: Int?, times: [Moment]) -> List<Status> {
  open = place.map(id => Stay { ..example_stay(id, 0, none), kind })
  times.map(now => example_booking(10).status(open, example_physics(), now))
}

test "a booking is under way from the moment that it leaves, until its time to be home has passed" {
  (kind, place) = each<(Kind, Int?)>((:trip, none), (:storage, cavern), (:trip, road))
  times = [day(10) - 1us, day(10), day(13) + 1us, day(14), day(14) + 1us]
  expect statuses(kind, place, times) == [:planned, :under_way, :under_way, :under_way, :overdue]
}

test "a piece that's still in the workshop is overdue once its time to leave has passed" {
  times = [day(9), day(13), day(13) + 1us, day(14) + 1us]
  expect statuses(each(Kind.all), workshop, times) == [:planned, :under_way, :overdue, :overdue]
}

test "a piece that's kept somewhere worse is overdue once its time to arrive has passed" {
  times = [day(9), day(11), day(11) + 1us, day(13) + 1us]
  expect statuses(each(Kind.storage, Kind.machining), each(road, flight), times)
    == [:planned, :under_way, :overdue, :overdue]
}
