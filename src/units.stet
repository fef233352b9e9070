// The quantities that the service deals in. Their ranges are far beyond any real copper's, and keep
// every level that can be worked out from them within a Level.

pub type Name = Text where 1 <= it.char_count() <= 100

const blank = ascii_set(" \t\n\r")

// What tells one piece or place from another, so it can't differ by what nobody sees. One that's on
// record may, and is read as a Text.
pub type Label = Name
  where it.trim_chars(blank) == it, "can't begin or end with a space, a tab or a line break"

// How fast a place activates clean copper, in µBq/kg per day.
pub type Rate = Decimal(9) where 0 <= it <= 100_000

// How radioactive copper is, in µBq/kg.
pub type Level = Decimal(6)

// In days.
pub type HalfLife = Decimal(3) where 0 < it <= 1_000_000_000

// A level that someone states, such as a measurement or a limit.
pub type StatedLevel = Level where 0 <= it <= 1_000_000_000

pub type Grams = Decimal(3) where 0 <= it <= 1_000_000_000
pub type Weight = Grams where it > 0

// A time that RFC 3339 can write in UTC. An offset can take one that's sent outside that range.
pub type StatedTime = Moment
  where -62_167_219_200 <= it.seconds() < 253_402_300_800, "must be in the years 0 to 9999, in UTC"

pub type Minutes = Int where 0 <= it <= 1_000_000_000
