// Builds caves for tests.
import ./cave { Cave }
import ./geometry { Point }

// A cave drawn as text, in which # is rock and anything else is air.
pub fn cave_of(drawing: Str) -> Cave {
  lines = drawing.lines()
  var cave = Cave.solid(lines[0].size, lines.size)
  for y, line in lines {
    for x, mark in line.bytes {
      if mark != '#' { cave.dig(Point { x, y }) }
    }
  }

  cave
}

// Where a letter is in such a drawing.
pub fn place_of(drawing: Str, letter: u8) -> Point {
  for y, line in drawing.lines() {
    if line.bytes.find(letter) is some(x) { return Point { x, y } }
  }

  panic("the drawing lacks that letter")
}

// A rectangular room, which is empty but for these rocks.
pub fn room(width: Size, height: Size, rocks: [Point] = []) -> Cave {
  var cave = Cave.solid(width, height)
  for y in 0..height {
    for x in 0..width {
      if not rocks.has(Point { x, y }) { cave.dig(Point { x, y }) }
    }
  }

  cave
}
