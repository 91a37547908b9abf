// The names and numbers that come from outside, with the ranges that they're checked against.

const name_characters = ascii_set("abcdefghijklmnopqrstuvwxyz0123456789-")

// The name of a shed or a caller.
pub type Name = Text
  where 1 <= it.size <= 32 and it.skip(0, name_characters) == it.size,
    "must be 1 to 32 lower-case letters, digits or dashes"

// A number that its sender only ever raises, which tells a new waking or call from a repeat.
pub type Serial = Int where 0 <= it <= 999_999_999_999_999

// A reading of a controller's own clock, in milliseconds since any moment that it likes.
pub type ClockReading = Int where 0 <= it <= 999_999_999_999_999

// A time as a caller gives it, in milliseconds since 1970. It can be later than any Moment.
pub type UnixMs = Int where 0 <= it <= 999_999_999_999_999

// With the longest names and numbers, a datagram that carries this much is under 1,200 bytes.
pub type Speech = Text where 1 <= it.size <= 1_000

// Charge is in any unit that the grower likes, such as microamp-hours.
pub type Charge = Int where 0 <= it <= 1_000_000_000_000
pub type Cost = Int where 1 <= it <= 1_000_000

pub const seconds_per_day = 86_400

// The length of a call, or of all the calls at one waking.
pub type Seconds = Int where 1 <= it <= seconds_per_day
