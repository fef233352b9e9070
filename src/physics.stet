// How copper's level changes. At a place it grows by that place's rate, and everywhere it decays:
//
//     dA/dt = rate - A ln 2 / half-life
import ./units { HalfLife, Level, Rate }

// What the physicists have supplied. The rates are by place id.
pub type Physics {
  pub readonly half_life: HalfLife,
  pub readonly rates: Map<Int, Rate>,
  worst_rate: Rate,
}
  claim every _, rate in @rates { rate <= @worst_rate }
  claim @rates.values().has(@worst_rate)

// Returns none if no place is listed, since a gap would then have no rate.
pub fn Physics.of(half_life: HalfLife, take rates: Map<Int, Rate>) -> Physics? {
  claim (result is none) == rates.is_empty()
  claim if result is some(physics) {
    physics.half_life == half_life and identical(physics.rates, rates)
  }

  worst_rate = try rates.values().max()
  Physics { half_life, rates, worst_rate }
}

// With no place, it's the rate for a gap.
pub fn Physics.rate_at(self, place_id: Int?) -> Rate {
  claim if place_id is some(id) { @rates.get(id) == some(result) }

  // Leaving a stay out of the record never makes copper look as if it were somewhere cleaner.
  claim if place_id is none {
    @rates.values().has(result) and every _, rate in @rates { rate <= result }
  }

  id = place_id else return @worst_rate
  @rates.get(id) else panic("every place that's in use is listed")
}

// A level that hasn't been rounded, so that error doesn't build up over a long history. It counts
// in a Level's smallest unit, which keeps a Level exact on its way in and out.
pub type Activity { units: F64 }

pub fn Activity.of(level: Level) -> Activity {
  claim identical(result.units, F64(level.units))

  Activity { units: F64(level.units) }
}

// Rounds up, so that a real excess over a limit always shows. The floats' own noise is taken off
// first, or a level that's exactly at a limit would pass or fail by how its stays were divided.
pub fn Activity.level(self) -> Level {
  // Up to a million µBq/kg, where a float still has digits to spare.
  claim if 0.0 <= @units <= 1e12 { -0.002 <= F64(result.units) - @units <= 1.0 }

  noise = min(@units * 1e-12, 0.001)
  Level.units(
    (@units - noise).ceil().to_int() else panic("the ranges in units.stet keep a level in range")
  )
}

const level_units_per_rate_unit = 0.001

// Solves the equation above, for a time at one rate. The claims that name this say what it's given.
// The arithmetic itself is only tested, since the prover can't follow `exp`.
pub fn Activity.exposed(self, rate: Rate, half_life: HalfLife, time: Duration) -> Activity {
  mean_life_days = F64(half_life.units) / 1000.0 / 2.0.ln()
  lives = time.float_seconds() / 86_400.0 / mean_life_days
  saturation = F64(rate.units) * level_units_per_rate_unit * mean_life_days

  // `1 - exp` would lose the digits of a short stay under a long half-life.
  Activity { units: @units * (-lives).exp() - saturation * (-lives).expm1() }
}

// The rate that a time counts at: its place's, or the highest listed if nobody said where it was.
pub spec fn Physics.counted_rate(self, place_id: Int?) -> Rate {
  listed = if place_id is some(id) { @rates.get(id) } else { none }
  listed else @rates.values().max() else 0
}

// Returns what `activity` becomes after `time` at a place, or in a gap.
pub fn Physics.after(self, activity: Activity, place_id: Int?, time: Duration) -> Activity {
  require time >= 0s

  claim identical(result, activity.exposed(@counted_rate(place_id), @half_life, time))

  activity.exposed(@rate_at(place_id), @half_life, time)
}
