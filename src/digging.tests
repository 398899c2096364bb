fn dug(depth: Depth, seed: Int) -> (Cave, Point) {
  var rng = random.new(seed)
  dig(80, 46, depth, edit rng)
}

const all_cells = cells_between(Point { x: 0, y: 0 }, Point { x: 79, y: 45 })

// The room to fly in thirty caves of this depth.
fn total_room(depth: Depth) -> Int {
  var total = 0
  for seed in 0..30 {
    (cave, _) = dug(depth, seed)
    total += all_cells.count(at => cave.is_roomy(at))
  }

  total
}

test "deeper caves are tighter" {
  depth = each(1..=8)
  expect total_room(depth + 1) < total_room(depth)
}

test "the bat starts on the left, with room to fly" (depth: Depth, seed: Int) {
  (cave, start) = dug(depth, seed)
  expect cave.is_roomy(start) and start.x < 27
}

test "a cave spreads to every quarter of its grid" (depth: Depth, seed: Int) {
  (cave, _) = dug(depth, seed)
  quarters = all_cells.filter(at => cave.is_roomy(at)).map(at => (at.x / 40, at.y / 23))
  expect Set.of(quarters).size == 4
}

test "a tunnel can be flown from end to end, however deep the cave" (depth: Depth, seed: Int) {
  var cave = Cave.solid(48, 40), rng = random.new(seed)
  (from, to) = (Point { x: 2, y: 2 }, Point { x: 45, y: 5 })
  dig_tunnel(edit cave, from, to, depth, edit rng)
  var reached = Set.of([from]), waiting: List<Point> = [from]
  while waiting.pop() is some(at) {
    for next in Direction.all.map(way => at.step(way)) {
      if cave.is_roomy(next) and not reached.has(next) {
        reached.add(next)
        waiting.push(next)
      }
    }
  }

  expect reached.has(to)
}
