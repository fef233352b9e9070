// How long a piece can stay in a workshop and still meet a part's limit.
import ./fit { Part }
import ./physics { Activity, Physics }
import ./units { Level, Minutes }

// The piece travels out, is worked on, travels back, and then waits at home to be installed. Where
// the travel or the home has no place, that time is a gap.
pub data Visit {
  part: Part,
  leaves_at: Moment,
  leaves_with: Activity,
  workshop_id: Int,
  travel_id: Int?,
  home_id: Int?,
  outbound_minutes: Minutes,
  return_minutes: Minutes,
}

// The time from leaving until installation day begins, less the travel.
fn Visit.spare_time(self) -> Duration {
  @part.day_starts() - @leaves_at - 1m * (@outbound_minutes + @return_minutes)
}

// The longest that the piece could stay and be home in time. It's negative if it couldn't.
pub fn Visit.spare_minutes(self) -> Int { @spare_time().micros().floor_div(60_000_000) }

// Returns the highest level on installation day, after `minutes` in the workshop.
pub fn Visit.level_after(self, physics: Physics, minutes: Int) -> Level {
  arrived = physics.after(@leaves_with, @travel_id, 1m * @outbound_minutes)
  worked = physics.after(arrived, @workshop_id, 1m * minutes)
  returned = physics.after(worked, @travel_id, 1m * @return_minutes)
  morning = physics.after(returned, @home_id, @spare_time() - 1m * minutes)
  max(morning.level(), physics.after(morning, @home_id, 24h).level())
}

fn Visit.meets_limit(self, physics: Physics, minutes: Int) -> Bool {
  @level_after(physics, minutes) <= @part.level_limit
}

// The piece is home before installation day, and clean enough.
spec fn Visit.is_safe(self, physics: Physics, minutes: Int) -> Bool {
  away = (@outbound_minutes + minutes + @return_minutes) * 60_000_000
  @leaves_at.micros() + away <= @part.installs_on.start_of_day().micros()
    and @level_after(physics, minutes) <= @part.level_limit
}

// Returns the most whole minutes that the piece can stay, or none if the travel alone is too much.
//
// Whether one more minute raises or lowers the level depends on the rates, and not on how long the
// visit already is. So if no time and some time both meet the limit, so does any time in between.
pub fn Visit.longest_minutes(self, physics: Physics) -> Int? {
  claim (result is none) == not @is_safe(physics, 0)
  claim if result is some(minutes) { minutes >= 0 and @is_safe(physics, minutes) }

  // The workshop couldn't have had a minute more.
  claim if result is some(minutes) { not @is_safe(physics, minutes + 1) }

  spare = @spare_minutes()
  if spare < 0 or not @meets_limit(physics, 0) { return none }
  if @meets_limit(physics, spare) { return spare }

  var safe = 0, too_long = spare
  while too_long - safe > 1 {
    // The answer stays between a length that meets the limit and one that misses it.
    invariant @meets_limit(physics, safe) and not @meets_limit(physics, too_long)

    middle = (safe + too_long) / 2
    if @meets_limit(physics, middle) { safe = middle } else { too_long = middle }
  }

  safe
}
