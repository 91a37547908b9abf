// How fast a controller's clock runs, learned from its readings at successive check-ins.

const million = 1_000_000

// A sleep timer may be a plain RC oscillator, but even that is within a tenth of the true rate.
const max_ppm = 100_000

// A clock's speed is what it counts in a million true milliseconds.
pub const slowest_speed = million - max_ppm

// Over a shorter time, the network's delays would swamp the drift.
const min_sample_ms = 10_000

// Parts per million. It's positive for a clock that runs fast.
pub type Ppm = Int where -max_ppm <= it <= max_ppm

// `ppm` is none until there has been a sample.
pub data Drift { ppm: Ppm? = none }

// Returns none if the two times don't show a rate, as when either clock was reset between them.
fn sample(true_ms: Int, clock_ms: Int) -> Ppm? {
  if true_ms < min_sample_ms { return none }
  Ppm.of(try (clock_ms - true_ms).mul_div(million, true_ms, :half_even))
}

// Learns that the controller's clock counted `clock_ms` while the relay's counted `true_ms`. The
// estimate moves a quarter of the way, so it follows the shed's temperature, and one delayed
// datagram does little harm.
pub fn Drift.learn(edit self, true_ms: Int, clock_ms: Int) {
  seen = sample(true_ms, clock_ms) else return
  @ppm = if @ppm is some(ppm) { ppm + (seen - ppm) / 4 } else { seen }
}

pub fn Drift.speed(self) -> Int { million + (@ppm else 0) }

// What the controller's clock will count in this much true time, rounded down.
pub fn Drift.on_clock(self, true_ms: Size) -> Size {
  claim result * million <= true_ms * (million + (@ppm else 0)) < (result + 1) * million
  claim true_ms * 9 - 10 < result * 10 <= true_ms * 11

  true_ms * @speed() / million
}

// The true time in which the controller's clock will count this much, rounded down.
pub fn Drift.in_true_time(self, clock_ms: Size) -> Size { clock_ms * million / @speed() }
