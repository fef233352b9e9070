// How long a piece can stay in a workshop and still meet a part's limit.
import ./fit { Part }
import ./physics { Activity, Physics }
import ./units { Level, Minutes }

// The piece travels out, is worked on, travels back, and then waits at home to be installed. Where
// the travel or the home has no place, that time is a gap.
pub data Visit {
  part: Part,
  leaves_at: Moment,
  leaves_with: Activity,
  workshop_id: Int,
  travel_id: Int?,
  home_id: Int?,
  outbound_minutes: Minutes,
  return_minutes: Minutes,
}

// The time from leaving until installation day begins, less the travel.
fn Visit.spare_time(self) -> Duration {
  @part.day_starts() - @leaves_at - 1m * (@outbound_minutes + @return_minutes)
}

// The longest that the piece could stay and be home in time. It's negative if it couldn't.
pub fn Visit.spare_minutes(self) -> Int { @spare_time().micros().floor_div(60_000_000) }

// When the piece leaves the workshop after `minutes` there, and when it's home again.
pub spec fn Visit.departs_at(self, minutes: Int) -> Moment {
  @leaves_at + 1m * @outbound_minutes + 1m * minutes
}

spec fn Visit.is_home_at(self, minutes: Int) -> Moment {
  @departs_at(minutes) + 1m * @return_minutes
}

// The level at a moment when the piece is home again. It goes by the clock, each leg beginning when
// the last one ended, and shares none of this module's code.
spec fn Visit.level_at(self, physics: Physics, minutes: Int, at: Moment) -> Level {
  arrives_at = @leaves_at + 1m * @outbound_minutes
  (departs_at, is_home_at) = (@departs_at(minutes), @is_home_at(minutes))
  @leaves_with
    .exposed(physics.counted_rate(@travel_id), physics.half_life, arrives_at - @leaves_at)
    .exposed(physics.counted_rate(@workshop_id), physics.half_life, departs_at - arrives_at)
    .exposed(physics.counted_rate(@travel_id), physics.half_life, is_home_at - departs_at)
    .exposed(physics.counted_rate(@home_id), physics.half_life, at - is_home_at)
    .level()
}

// The piece is home before installation day, and clean enough as the day begins and as it ends.
pub spec fn Visit.is_safe(self, physics: Physics, minutes: Int) -> Bool {
  morning = @part.installs_on.start_of_day()
  @is_in_time(minutes)
    and @level_at(physics, minutes, morning) <= @part.level_limit
    and @level_at(physics, minutes, morning + 24h) <= @part.level_limit
}

pub spec fn Visit.is_in_time(self, minutes: Int) -> Bool {
  away = (@outbound_minutes + minutes + @return_minutes) * 60_000_000
  @leaves_at.micros() + away <= @part.installs_on.start_of_day().micros()
}

// Returns the highest level on installation day, after `minutes` in the workshop.
pub fn Visit.level_after(self, physics: Physics, minutes: Int) -> Level {
  spec morning = @part.installs_on.start_of_day()
  claim if minutes >= 0 and @is_in_time(minutes) {
    result == max(@level_at(physics, minutes, morning), @level_at(physics, minutes, morning + 24h))
  }

  arrived = physics.after(@leaves_with, @travel_id, 1m * @outbound_minutes)
  worked = physics.after(arrived, @workshop_id, 1m * minutes)
  returned = physics.after(worked, @travel_id, 1m * @return_minutes)
  wait = @spare_time() - 1m * minutes
  max(
    physics.after(returned, @home_id, wait).level(),
    physics.after(returned, @home_id, wait + 24h).level(),
  )
}

fn Visit.meets_limit(self, physics: Physics, minutes: Int) -> Bool {
  @level_after(physics, minutes) <= @part.level_limit
}

// Returns the most whole minutes that the piece can stay, or none if the travel alone is too much.
//
// Whether one more minute raises or lowers the level depends on the rates, and not on how long the
// visit already is. So if no time and some time both meet the limit, so does any time in between.
pub fn Visit.longest_minutes(self, physics: Physics) -> Int? {
  claim (result is none) == not @is_safe(physics, 0)
  claim if result is some(minutes) { minutes >= 0 and @is_safe(physics, minutes) }

  // The workshop couldn't have had a minute more.
  claim if result is some(minutes) { not @is_safe(physics, minutes + 1) }

  spare = @spare_minutes()
  if spare < 0 or not @meets_limit(physics, 0) { return none }
  if @meets_limit(physics, spare) { return spare }

  var safe = 0, too_long = spare
  while too_long - safe > 1 {
    // The answer stays between a length that meets the limit and one that misses it.
    invariant @meets_limit(physics, safe) and not @meets_limit(physics, too_long)

    middle = (safe + too_long) / 2
    if @meets_limit(physics, middle) { safe = middle } else { too_long = middle }
  }

  safe
}
