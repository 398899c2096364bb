import ./sketch { room }

// A straight flight of this many steps, with moths at these distances along it.
pub fn corridor(steps: Size, moths: [Int]) -> Plan {
  route = List.filled_by(steps + 1, step => Point { x: 2 + step, y: 2 })
  Plan {
    cave: room(steps + 5, 5),
    start: route[0],
    exit: route[steps],
    moths: moths.map(step => route[step]),
    route,
  }
}

test "the check wants enough moths, soon enough" {
  expect can_be_finished(corridor(93, []))
  expect not can_be_finished(corridor(94, []))
  expect can_be_finished(corridor(127, [93]))
  expect not can_be_finished(corridor(128, [93]))

  // The bat's wings reach 2 cells ahead.
  expect can_be_finished(corridor(100, [95]))
  expect not can_be_finished(corridor(100, [96]))
}

test "the check doesn't count a moth twice, or on a full stomach" {
  expect not can_be_finished(corridor(160, [1, 2, 3, 4, 5]))
  expect not can_be_finished(corridor(160, [3, 4, 5, 6, 7]))
  var plan = corridor(126, [10])
  plan.route.insert(11, plan.route[10])
  plan.route.insert(11, plan.route[9])
  expect not can_be_finished(plan)
}

test "the check refuses a route that jumps, stops short or brushes rock" {
  var plan = corridor(20, [])
  match each(0..5) {
    0 => _ = plan.route.remove(10)
    1 => plan.route.truncate(20)
    2 => _ = plan.route.remove(0)
    3 => plan.route.clear()
    else => plan.cave.fill(Point { x: 10, y: 1 })
  }

  expect not can_be_finished(plan)
}

test "the check doesn't count moths that the bat's wings caught earlier, on a full stomach" {
  // The route passes beside five moths, goes on, and comes back over them when the bat is hungry.
  out = List.filled_by(48, step => Point { x: 150 + step, y: 2 })
  back = List.filled_by(190, step => Point { x: 197 - step, y: 3 })
  plan = Plan {
    cave: room(200, 6),
    start: out[0],
    exit: back[189],
    moths: back[39..44],
    route: out + back,
  }

  expect not can_be_finished(plan)
}
