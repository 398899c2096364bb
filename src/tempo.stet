// The game moves in ticks, and counts both time and energy in them.

pub const ticks_per_second = 30

// For a time that's a whole number of ticks.
pub fn ticks_in(time: Duration) -> Int {
  require time.ms() * ticks_per_second % 1000 == 0

  time.ms() * ticks_per_second / 1000
}

expect ticks_in(25s) == 750 and ticks_in(0.8s) == 24
