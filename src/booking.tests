import ./examples { cavern, day, example_booking, road, workshop }

// It leaves on day 10, is in the workshop from day 11 to 13, and is home on day 14.
test "a booking is under way from the moment that it leaves, until its time to be home has passed" {
  place = each(none, some(cavern), some(road))
  times = [day(10) - 1us, day(10), day(13) + 1us, day(14), day(14) + 1us]
  expect times.map(now => example_booking(10).status(place, now))
    == [:planned, :under_way, :under_way, :under_way, :overdue]
}

test "a piece that's still in the workshop is overdue once its time to leave has passed" {
  times = [day(9), day(13), day(13) + 1us, day(14) + 1us]
  expect times.map(now => example_booking(10).status(workshop, now))
    == [:planned, :under_way, :overdue, :overdue]
}
