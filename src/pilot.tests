import ./digging { Depth }

// The proof says nothing of a flight that panics.
test "the pilot gets out of any dug cave" (depth: Depth, energy: Energy, pause: Pause, seed: Int) {
  var rng = random.new(seed)
  level = Level.new(80, 46, depth, edit rng)
  expect play(level, energy, pause, edit rng).stage is :escaped
}
