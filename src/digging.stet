// Shapes a cave: a grid of lumpy chambers, joined by winding tunnels and propped up by pillars.
import math { pi, tau }
import random { Rng }
import ./cave { Cave }
import ./geometry { Direction, Point, cells_between }

// The first cave has depth 1.
pub type Depth = Int where it >= 1

// Each chamber is dug in its own plot, which is at least this large.
const plot_width = 24
const plot_height = 20

// The smallest cave has two plots each way.
pub const min_width = 2 * plot_width
pub const min_height = 2 * plot_height

// A disc of this radius covers three cells by three, which is just room to fly.
const min_tunnel_radius = 1.5

// A tunnel's curve is followed in this many straight pieces.
const stages = 40

// This is 1 in the first cave, and falls toward 0.
fn looseness(depth: Depth) -> F64 { 0.78.pow(F64(depth - 1)) }

fn between(edit rng: Rng, low: F64, high: F64) -> F64 { low + (high - low) * rng.float() }

fn nearest(value: F64) -> Int {
  value.round().to_int() else panic("a cave's measures are finite")
}

// Returns a cave, and the middle of a chamber on its left side, where the bat starts.
pub fn dig(width: Size, height: Size, depth: Depth, edit rng: Rng) -> (Cave, Point) {
  require width >= min_width, height >= min_height

  (columns, rows) = (width / plot_width, height / plot_height)
  var cave = Cave.solid(width, height), centers = Map<Point, Point>()
  for plot in cells_between(Point { x: 0, y: 0 }, Point { x: columns - 1, y: rows - 1 }) {
    corner = Point { x: plot.x * width / columns, y: plot.y * height / rows }
    centers[plot] = dig_chamber(edit cave, corner, width / columns, height / rows, depth, edit rng)
  }

  for (from, to) in choose_links(columns, rows, edit rng) {
    dig_tunnel(edit cave, centers[from], centers[to], depth, edit rng)
  }

  start = centers[Point { x: 0, y: rng.below(rows) }]
  for _, center in centers {
    for _ in 0..4 { try_pillar(edit cave, center, start, edit rng) }
  }

  (cave, start)
}

// Digs a chamber somewhere in a plot, and returns its center.
fn dig_chamber(
  edit cave: Cave,
  corner: Point,
  width: Int,
  height: Int,
  depth: Depth,
  edit rng: Rng,
) -> Point {
  share = (0.62 + 0.26 * looseness(depth)) * between(edit rng, 0.9, 1.05)
  (radius_x, radius_y) = (share * F64(width) / 2.0, share * F64(height) / 2.0)
  slack = 0.8 * (1.0 - share) / 2.0
  center = corner.offset(
    nearest(F64(width) * (0.5 + between(edit rng, -slack, slack))),
    nearest(F64(height) * (0.5 + between(edit rng, -slack, slack))),
  )

  // Three ripples around an ellipse make it lumpy.
  phases = [tau * rng.float(), tau * rng.float(), tau * rng.float()]
  for at in cells_between(corner.offset(1, 1), corner.offset(width - 1, height - 1)) {
    (x, y) = (F64(at.x - center.x) / radius_x, F64(at.y - center.y) / radius_y)
    angle = y.atan2(x)
    edge = 0.95
      + 0.12 * (3.0 * angle + phases[0]).sin()
      + 0.08 * (5.0 * angle + phases[1]).sin()
      + 0.05 * (9.0 * angle + phases[2]).sin()
    if x * x + y * y <= edge * edge { cave.dig(at) }
  }

  center
}

// Pairs of neighboring plots, which join them all in a maze that has a few loops.
fn choose_links(columns: Int, rows: Int, edit rng: Rng) -> List<(Point, Point)> {
  var candidates = List<(Point, Point)>(), links = List<(Point, Point)>()
  for plot in cells_between(Point { x: 0, y: 0 }, Point { x: columns - 1, y: rows - 1 }) {
    if plot.x + 1 < columns { candidates.push((plot, plot.step(:right))) }
    if plot.y + 1 < rows { candidates.push((plot, plot.step(:down))) }
  }

  // Plots that are already joined have the same group.
  var groups = List.filled_by(columns * rows, index => index)
  rng.shuffle(edit candidates)
  for (from, to) in candidates {
    (kept, merged) = (groups[from.y * columns + from.x], groups[to.y * columns + to.x])
    if kept != merged or rng.chance(0.2) { links.push((from, to)) }
    for edit group in groups {
      if group == merged { group = kept }
    }
  }

  links
}

// Digs along a wavy line. The digger only makes steps that a bat can make, and clears room all
// around each one, so the tunnel is always flyable.
fn dig_tunnel(edit cave: Cave, from: Point, to: Point, depth: Depth, edit rng: Rng) {
  (dx, dy) = (F64(to.x - from.x), F64(to.y - from.y))
  (bow, wiggle) = (between(edit rng, -0.2, 0.2), between(edit rng, -0.1, 0.1))
  phase = tau * rng.float()
  var at = from
  for stage in 0..=stages {
    along = F64(stage) / F64(stages)
    aside = bow * (pi * along).sin() + wiggle * (tau * along).sin()

    // The curve is kept far enough from the cave's edge to leave that room.
    target = Point {
      x: (from.x + nearest(dx * along - dy * aside)).clamp(2, cave.width - 3),
      y: (from.y + nearest(dy * along + dx * aside)).clamp(2, cave.height - 3),
    }

    swell = 0.4 * (1.0 + (11.0 * along + phase).sin()) / 2.0
    radius = min_tunnel_radius + (1.8 + swell) * looseness(depth) + swell
    dig_disc(edit cave, at, radius)
    while at != target {
      at = at.step(way_toward(at, target))
      dig_disc(edit cave, at, radius)
    }
  }
}

fn way_toward(from: Point, to: Point) -> Direction {
  if (to.x - from.x).abs() > (to.y - from.y).abs() {
    if to.x < from.x { :left } else { :right }
  } else {
    if to.y < from.y { :up } else { :down }
  }
}

fn dig_disc(edit cave: Cave, center: Point, radius: F64) {
  for at in center.square(nearest(radius)) {
    if F64(at.squared_distance(center)) <= radius * radius { cave.dig(at) }
  }
}

// Raises a pillar near a chamber's center, if there would be room to fly all the way around it. So
// a pillar never cuts off one part of the cave from another.
fn try_pillar(edit cave: Cave, center: Point, start: Point, edit rng: Rng) {
  first = center.offset(rng.between(-7, 5), rng.between(-6, 4))
  last = first.offset(rng.between(1, 2), rng.between(1, 3))
  clearing = cells_between(first.offset(-3, -3), last.offset(3, 3))
  if clearing.all(at => cave.is_open(at) and at != start) {
    for at in cells_between(first, last) { cave.fill(at) }
  }
}
