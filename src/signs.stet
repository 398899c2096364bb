// The words on the screen: the status line, and the notices that are laid over the cave.
import extra/tui { Frame }
import unicode/wrapping
import ./app { App }
import ./bat { Energy }
import ./game { Game }
import ./geometry { Point }
import ./looks { Light, Mark, bat_light, exit_light, hurt_light, moth_light, wing_light }
import ./tempo { ticks_per_second }

const text_light = Light { red: 200, green: 200, blue: 200 }
const hint_light = Light { red: 130, green: 130, blue: 130 }

const gauge_width = 12
const min_gauge_width = 4

fn is_starving(energy: Energy) -> Bool { energy <= 8 * ticks_per_second }

pub fn draw_status(edit frame: Frame, app: App) {
  looks.blacken(edit frame)
  current = app.game else return
  energy = current.bat.energy
  energy_light = if is_starving(energy) { hurt_light } else { moth_light }
  energy_text = " energy {seconds(energy).pad_start(3)} "
  cave_text = "  cave {app.depth}"
  exit_text = "  exit {arrow(current.bat.at, current.exit)}"
  warning = if current.is_bat_hunted() { "  Owl!" } else { "" }

  // On a narrow screen, the gauge shrinks and then the score goes, so that the rest stays in view.
  room = frame.columns - "{energy_text}{cave_text}{exit_text}{warning}".char_count()
  var score = "  {Mark.moth.symbol} {app.moths_eaten()}"
  if room - score.char_count() < min_gauge_width { score = "" }
  width = (room - score.char_count()).clamp(0, gauge_width)
  filled = (energy * width).ceil_div(bat.full_energy)

  frame.put(0, 0, energy_text, text_light.style())
  frame.append("━".repeat(filled), energy_light.style())
  frame.append("─".repeat(width - filled), hint_light.dimmed(60).style())
  frame.append("{cave_text}{score}", text_light.style())
  frame.append(exit_text, exit_light.style())
  if warning.is_empty() {
    frame.append("  Space cry  C click  P pause", hint_light.style())
  } else {
    frame.append(warning, hurt_light.style())
  }
}

// The nearest of eight arrows to the straight line between two cells.
fn arrow(from: Point, to: Point) -> Str {
  (dx, dy) = (to.x - from.x, to.y - from.y)

  // A slope of 5 in 12 is about halfway between level and diagonal.
  column = if 12 * dx.abs() < 5 * dy.abs() { 1 } else { 1 + dx.sign() }
  row = if 12 * dy.abs() < 5 * dx.abs() { 1 } else { 1 + dy.sign() }
  [["↖", "↑", "↗"], ["←", "·", "→"], ["↙", "↓", "↘"]][row][column]
}

expect arrow(Point { x: 5, y: 5 }, Point { x: 25, y: 1 }) == "→"
expect arrow(Point { x: 5, y: 5 }, Point { x: 1, y: 10 }) == "↙"
expect arrow(Point { x: 5, y: 5 }, Point { x: 6, y: 0 }) == "↑"

fn seconds(energy: Energy) -> Text { "{energy.ceil_div(ticks_per_second)}s" }

pub fn draw_notice(edit frame: Frame, app: App) {
  current = app.game else return draw_title(edit frame)
  (text, light) = notice(app, current) else return
  rows = wrap(text, frame.columns)

  // A notice keeps to the edge that's farther from the bat.
  top = if current.bat.at.y < current.cave.height / 2 { frame.rows - rows.size } else { 0 }
  for index, row in rows { put_centered(edit frame, top + index, row, light) }
}

fn notice(app: App, current: Game) -> (Text, Light)? {
  if app.mode is :asking { return ("Quit? Press Y to quit, or P to go on.", text_light) }
  if app.mode is :paused {
    return ("Paused. Press P to fly on, or Q to quit.", text_light)
  }

  match current.stage {
    :roosting =>
      ("Cave {app.depth}. {advice(app.depth, is_starving(current.bat.energy))}", text_light)
    :flying => none
    :escaped => ("You found the way on! Press Enter for cave {app.depth + 1}.", exit_light)
    :starved => ("Too hungry to fly. Press Enter to start over, or Q to quit.", hurt_light)
    :caught => ("An owl got you. Press Enter to start over, or Q to quit.", hurt_light)
  }
}

table advice(depth: Int, starving: Bool) -> Str {
  _ | true  => "You're starving. Press C to click, as a cry scatters the moths."
  2 | false => "Owls hunt by your clicks. Press Space to daze them."
  _ | false => "Press Space to cry out, and an arrow to fly."
}

const emblem = [
  "   ▄▄█▀    ▄ ▄    ▀█▄▄   ",
  " ▄█████▄▄▄ ███ ▄▄▄█████▄ ",
  "█████████████████████████",
  "█▀  ▀█▀ ▀▀█████▀▀ ▀█▀  ▀█",
  "           ▀█▀           ",
]

const instructions = [
  ("Arrows, WASD", "fly; steer backward to hover"),
  ("Space", "cry: see far, but scatter the moths"),
  ("C or K", "click: see near, and sneak up"),
  ("P, Q", "pause, quit"),
]

const instructions_width = 50
const keys_width = 14

// The rows are all as wide, so that the two columns stay in line when they're centered.
fn instruction_rows(columns: Size) -> List<Text> {
  width = min(columns, instructions_width)
  var rows = List<Text>()
  for (keys, action) in instructions {
    for index, part in wrap(action, max(width - keys_width, 0)) {
      label = if index == 0 { keys } else { "" }
      rows.push("{label.pad_end(keys_width)}{part}".pad_end(width))
    }
  }

  rows
}

const hints: List<(Text, Light)> = [
  ("Eat moths {Mark.moth.symbol} to keep flying, and keep off the rock.", moth_light),
  ("Your energy carries over to the next cave.", moth_light),
  ("Owls {Mark.hunting_owl.symbol} hunt by your clicks. A cry dazes them.", hurt_light),
  ("Find the green exit. The arrow points toward it.", exit_light),
]

fn draw_title(edit frame: Frame) {
  looks.blacken(edit frame)
  var lines: List<(Text, Light)> = [
    ("B A T   I N   A   B L A C K   C A V E", bat_light),
    ("", text_light),
  ]
  for row in instruction_rows(frame.columns) { lines.push((row, text_light)) }
  lines.push(("", text_light))
  for (hint, light) in hints {
    for row in wrap(hint, frame.columns) { lines.push((row, light)) }
  }

  lines.push(("", text_light))
  lines.push(("Press Enter to begin", bat_light))
  if frame.rows > lines.size + emblem.size {
    lines = emblem.map(line => (Text(line), wing_light)) + [("", text_light)] + lines
  }

  // On a screen that's too short, the top is lost and not the prompt.
  spare_rows = frame.rows - lines.size
  top = min(spare_rows, spare_rows / 2)
  for index, (text, light) in lines { put_centered(edit frame, top + index, text, light) }
}

// Breaks text between its words, into rows of at most this many columns.
fn wrap(text: Str, columns: Size) -> List<Text> {
  wrapping.at_spaces(text, F64(columns), word => F64(word.char_count()))
}

fn put_centered(edit frame: Frame, row: Int, text: Str, light: Light) {
  // A blank on each side sets the text off from the cave, unless it fills the row.
  spare = frame.columns - text.char_count()
  frame.put(max(spare / 2 - 1, 0), row, if spare > 0 { " {text} " } else { text }, light.style())
}
