import random
import extra/tui
import ./app { app_with }
import ./echo { Thing }
import ./flights { fly_a_cell, ways_along }
import ./game { from_bat, game_in_room, run }
import ./level { Level }
import ./sound { Call }

fn new_game(seed: Int = 7) -> Game {
  var rng = random.new(seed)
  Game.new(Level.new(80, 46, 1, edit rng), 1200)
}

fn drawn(game: Game, size: (Int, Int) = (80, 23), shading: Shading = :smooth) -> Frame {
  var frame = Frame.new(size)
  draw(edit frame, game, if shading is :smooth { :true_color } else { :ansi16 })
  frame
}

// The column and row of each character that isn't blank.
fn lit(frame: Frame) -> List<Point> {
  var places = List<Point>()
  for y, line in frame.text().lines() {
    for x, char in line.char_list() {
      if char != ' ' { places.push(Point { x, y }) }
    }
  }

  places
}

fn shows_only_the_bat(game: Game) -> Bool {
  places = lit(drawn(game))
  not places.is_empty()
    and places.all(at => at.is_within(2, Point { x: game.bat.at.x, y: game.bat.at.y / 2 }))
}

test "the cave is black until a call, and again soon after" {
  var game = new_game()
  expect shows_only_the_bat(game)
  expect drawn(game).runs().all(row => row.all(run => run.style.background == :rgb(0, 0, 0)))
  game.call(:cry)
  run(edit game, 36)
  expect lit(drawn(game)).size > 40
  run(edit game, 150)
  expect shows_only_the_bat(game)
}

test "the screen shows every echo in its place, and nothing that sound hasn't touched" {
  shading = each(Shading.all)
  var game = new_game()
  game.call(:cry)
  for _ in 0..45 {
    run(edit game, 1)
    places = Set.of(lit(drawn(game, shading: shading)))
    expect game.glimmers.echoes.all((at, _) => places.has(Point { x: at.x, y: at.y / 2 }))
    for place in places {
      expect [0, 1].any(half => {
        at = Point { x: place.x, y: 2 * place.y + half }
        game.glimmers.echoes.has(at)
          or at.is_within(2, game.bat.at)
          or game.rings.any(ring => ring.reaches(game.cave, at))
      })
    }
  }
}

test "a moth is drawn where it was heard, though it has fled" {
  var fled = 0
  for seed in 0..10 {
    var game = new_game(seed)
    game.call(:cry)
    run(edit game, 70)
    for at, heard in game.glimmers.echoes {
      if heard.thing is :moth {
        expect drawn(game).text().lines()[at.y / 2].char_list()[at.x] == 'ж'
        if game.moths.all(moth => moth.at != at) { fled += 1 }
      }
    }
  }

  expect fled >= 10
}

test "an echo only gets dimmer" {
  age = each(1..105)
  expect glimmer(rock_light, Echo { thing: :rock, age }).green
    <= glimmer(rock_light, Echo { thing: :rock, age: age - 1 }).green
}

test "the bat is in view on a screen of any size" {
  expect not lit(drawn(new_game(), (each(1, 2, 20, 81, 200), each(1, 2, 7, 24, 60)))).is_empty()
}

test "when the bat starves, the whole cave is shown" {
  var game = new_game()
  game.call(:click)
  run(edit game, 1199)
  expect shows_only_the_bat(game)
  run(edit game, 1)
  lines = drawn(game, shading: :coarse).text().lines().map(line => line.char_list())
  expect game.moths.all(moth => lines[moth.at.y / 2][moth.at.x] == 'ж')
  expect lines[game.exit.y / 2][game.exit.x] == '▒' and lines[0][79] != ' '
}

// One character of a drawn frame.
data Glyph { char: Char, color: Light, background: Light }

fn glyphs(frame: Frame) -> List<List<Glyph>> {
  frame.runs().map(row => row.flat_map(run => {
    :rgb(r, g, b) = run.style.color else panic("it has the terminal's own color")
    :rgb(red, green, blue) = run.style.background else panic("it has the terminal's own background")
    color = Light { red: r, green: g, blue: b }
    run.text.char_list().map(char => Glyph { char, color, background: Light { red, green, blue } })
  }))
}

// The light in its upper half, or its lower. A mark has no halves.
fn Glyph.half(self, is_upper: Bool) -> Light? {
  match @char {
    ' ' => @background
    '█' => @color
    '▀' => if is_upper { @color } else { @background }
    '▄' => if is_upper { @background } else { @color }
    else => none
  }
}

// The light of the echo in this cell, if that's of this thing.
fn echo_light(game: Game, at: Point, thing: Thing) -> Light? {
  heard = try game.glimmers.echoes.get(at)
  if heard.thing != thing { return none }
  match thing {
    :rock => glimmer(rock_light.dimmed(grain(at)), heard)
    :moth => glimmer(moth_light, heard)
    :exit => glimmer(exit_light, heard)
    :idle_owl => glimmer(idle_owl_light, heard)
    :hunting_owl => glimmer(hurt_light, heard)
  }
}

fn has_echo(game: Game, at: Point, thing: Thing) -> Bool { echo_light(game, at, thing) is not none }

fn has_ring(game: Game, at: Point) -> Bool { game.rings.any(ring => ring.reaches(game.cave, at)) }

// Whether this is the light of a wing that's beside the bat, or of a crumb of what it just ate.
fn is_trimming(game: Game, at: Point, light: Light) -> Bool {
  is_wing = (at.x - game.bat.at.x).abs() == 1 and (at.y - game.bat.at.y).abs() <= 1
  is_crumb = game.crumbs.any(crumbs => {
    gap = (at.x - crumbs.at.x).abs()
    1 <= gap <= 3 and (at.y - crumbs.at.y).abs() == gap
  })

  (is_wing and light == if game.bat.flash_ticks_left > 0 { hurt_light } else { wing_light })
    or (is_crumb and light.red > light.green > light.blue)
}

// Whether a cell that has half a character to itself is drawn as what the bat knows to be there.
fn is_right_light(game: Game, at: Point, light: Light, shading: Shading) -> Bool {
  if at == game.bat.at {
    light == if game.bat.flash_ticks_left > 0 { hurt_light } else { bat_light }
  } else if echo_light(game, at, :rock) is some(rock) {
    light == rock
  } else if echo_light(game, at, :exit) is some(exit) {
    light == exit.dimmed(25 + 15 * at.squared_distance(game.exit))
  } else if is_trimming(game, at, light) {
    true
  } else if shading is :smooth and has_ring(game, at) {
    2 * Int(light.red) < light.blue and light.green <= light.blue
  } else {
    light == black
  }
}

fn Light.total(self) -> Int { Int(@red) + @green + @blue }

// Whether this is the light of an echo of this thing in these cells, and none there is brighter.
fn is_brightest_echo(game: Game, cells: [Point], thing: Thing, light: Light) -> Bool {
  lights = cells.filter_map(at => echo_light(game, at, thing))
  lights.has(light) and lights.all(other => other.total() <= light.total())
}

// Whether a character is right for its two cells. Only a mark or the bat may hide one of them.
fn is_right_glyph(game: Game, cells: [Point], glyph: Glyph, shading: Shading) -> Bool {
  has_bat = cells.has(game.bat.at)
  mark = [(Thing.hunting_owl, 'Ö'), (Thing.idle_owl, 'Ö'), (Thing.moth, 'ж')].first_where(
    ((thing, _)) => cells.any(at => has_echo(game, at, thing))
  )
  if not has_bat and mark is some((thing, char)) {
    // With few colors, a hunting owl's red fades only so far.
    if thing is :hunting_owl and shading is :coarse {
      light = cells.filter_map(at => echo_light(game, at, thing)).max_by(each => each.total())
        else panic("it has an echo")
      return glyph.char == char and glyph.color == Light { ..light, red: max(light.red, 95) }
    }

    return glyph.char == char and is_brightest_echo(game, cells, thing, glyph.color)
  }

  if shading is :coarse and not has_bat {
    if cells.any(at => has_echo(game, at, :exit)) {
      return glyph.char == '▒' and is_brightest_echo(game, cells, :exit, glyph.color)
    }

    match glyph.char {
      '·' => return cells.any(at => has_ring(game, at))
        and not cells.any(at => game.glimmers.echoes.has(at))
      // It has only one color, so its two cells have to be alike.
      '█' => return if cells.any(at => game.glimmers.echoes.has(at)) {
        cells.all(at => has_echo(game, at, :rock))
          and is_brightest_echo(game, cells, :rock, glyph.color)
      } else {
        cells.any(at => is_trimming(game, at, glyph.color)) and cells.all(at => {
          [wing_light, hurt_light, moth_light].any(light => is_trimming(game, at, light))
        })
      }
      else => {}
    }
  }

  cells.all(at => {
    light = glyph.half(at == cells[0]) else return false
    is_marked = [Thing.moth, :idle_owl, :hunting_owl].any(thing => has_echo(game, at, thing))
    may_be_hidden = has_bat and at != game.bat.at and (shading is :coarse or is_marked)
    is_right_light(game, at, light, shading) or (may_be_hidden and light == black)
  })
}

// Returns the cave's cell that's at the top left of the screen.
fn expect_true_screen(game: Game, size: (Int, Int), shading: Shading) -> Point {
  corner = Point {
    x: first_shown(game.cave.width, size.0, game.bat.at.x),
    y: first_shown(game.cave.height, 2 * size.1, game.bat.at.y),
  }

  screen = glyphs(drawn(game, size, shading))
  for row in 0..size.1 {
    for column in 0..size.0 {
      upper = corner.offset(column, 2 * row)
      glyph = screen[row][column]
      if not is_right_glyph(game, [upper, upper.step(:down)], glyph, shading) {
        panic("{glyph} is wrong at {upper}, with the bat at {game.bat.at} on tick {game.ticks}")
      }
    }
  }

  corner
}

// What a flight has put on the screen, so that a test can tell that it tried enough.
data Tour { corners: Set<Point>, things: Set<Thing>, moths_eaten: Int }

// Flies a level's route, calling at random, and looks at the whole screen on every tick. With
// `straying`, it soon leaves the route and hits the walls.
fn tour(seed: Int, size: (Int, Int), shading: Shading, straying: F64) -> Tour {
  var rng = random.new(seed)
  level = Level.new(48, 40, 1 + rng.below(9), edit rng)
  first = Game.new(level, 1200)
  var app = app_with(first), corners = Set<Point>(), things = Set<Thing>()
  corners.add(expect_true_screen(first, size, shading))
  for planned in ways_along(level.plan.route) {
    way = if rng.chance(straying) { Direction.up } else { planned }
    if rng.chance(0.3) {
      _ = app.obey(:call(if rng.chance(0.15) { :cry } else { :click }), 48, 40)
    }

    fly_a_cell(edit app, way, game => {
      if game.is_over() { return }
      corners.add(expect_true_screen(game, size, shading))
      for _, heard in game.glimmers.echoes { things.add(heard.thing) }
    })
  }

  Tour { corners, things, moths_eaten: app.moths_eaten() }
}

test "as the bat flies, eats and scrolls the view, every cell is drawn as what was heard there" {
  shading = each(Shading.all)
  tours = [1, 2, 3, 4].map(seed => tour(seed, (25, 9), shading, 0.0))
  expect tours.all(flown => flown.corners.size > 10) and tours.any(flown => flown.things.size == 5)
  expect tours.sum(flown => flown.moths_eaten) >= 2
}

type Columns = Int where 1 <= it <= 54
type Rows = Int where 1 <= it <= 23

test "on any screen, a bat that strays and crashes sees just what was heard" (
  seed: Int,
  size: (Columns, Rows),
  shading: Shading,
) {
  _ = tour(seed, size, shading, 0.3)
}

test "with few colors, a bat that's just under the rock isn't drawn as rock" {
  var seen = 0
  for seed in 0..8 {
    var game = new_game(seed)
    game.steer(:up)
    run(edit game, 160)
    game.call(:click)
    run(edit game, 20)
    at = game.bat.at
    if at.y % 2 == 1 and has_echo(game, at.step(:up), :rock) {
      seen += 1
      expect glyphs(drawn(game, shading: :coarse))[at.y / 2][at.x].half(false) == some(bat_light)
    }
  }

  expect seen > 0
}

// Whether a terminal with 16 colors shows this light as anything but black.
fn shows_in_16_colors(light: Light) -> Bool {
  codes = [light, black].map(shown => {
    tui.format_runs([tui.Run { text: "█", style: shown.style() }], :ansi16)
  })

  codes[0] != codes[1]
}

test "with few colors, the cave that's shown at the end has its ceilings" {
  var game = new_game()
  game.call(:click)
  run(edit game, 1200)
  screen = glyphs(drawn(game, shading: :coarse))
  for x in 0..80 {
    column = cells_between(Point { x, y: 0 }, Point { x, y: 45 })
    ceiling = column.first_where(at => game.cave.is_open(at.step(:down))) else continue
    expect shows_in_16_colors(screen[ceiling.y / 2][x].color)
  }
}

test "once a flight is over, every wall of the cave can be seen" (seed: Int, shading: Shading) {
  var game = new_game(seed)
  game.call(:click)
  run(edit game, 1200)
  screen = glyphs(drawn(game, shading: shading))
  for air in cells_between(Point { x: 0, y: 0 }, Point { x: 79, y: 45 }) {
    if not game.cave.is_open(air) { continue }
    for wall in Direction.all.map(way => air.step(way)).filter(at => not game.cave.is_open(at)) {
      glyph = screen[wall.y / 2][wall.x]
      if glyph.half(wall.y % 2 == 0) is some(light) {
        expect shows_in_16_colors(light)
      } else {
        expect shading is :coarse and glyph.char == '▒'
      }
    }
  }
}

test "a character that has one color for two cells takes the brighter, in either order" (
  first: Light,
  second: Light,
) {
  mark = each(none, some(Mark.moth), some(Mark.exit))
  var picture = Picture { corner: Point { x: 0, y: 0 } }, frame = Frame.new((1, 1))
  half = each(0, 1)
  for (y, light) in [(half, first), (1 - half, second)] {
    at = Point { x: 0, y }
    if mark is some(kind) { picture.mark(at, kind, light) } else { picture.paint(at, light) }
  }

  picture.tiles[(0, 0)].put(edit frame, 0, 0, :ansi16)
  shown = glyphs(frame)[0][0].color
  expect shown == first or shown == second
  expect shown.total() == max(first.total(), second.total())
}

test "once its flash is over, an echo keeps its own hue for as long as it lasts" {
  for thing in Thing.all {
    for age in 8..thing.lifetime {
      heard = Echo { thing, age }
      match thing {
        :rock =>
          expect glimmer(rock_light, heard) is Light { red, green, blue } and blue > green > red
        :moth =>
          expect glimmer(moth_light, heard) is Light { red, green, blue } and red > green > blue
        :exit =>
          expect glimmer(exit_light, heard) is Light { red, green, blue } and green > blue > red
        :idle_owl => expect glimmer(idle_owl_light, heard) is Light { red, green, blue }
          and red == green == blue
        :hunting_owl => expect glimmer(hurt_light, heard) is Light { red, green, blue }
          and red > 3 * Int(max(green, blue))
      }
    }
  }
}

test "with few colors, a ring is drawn as dots on every side of the bat" {
  var game = new_game()
  game.call(each(Call.all))
  run(edit game, 4)
  screen = glyphs(drawn(game, shading: :coarse))
  way = each(Direction.all)
  at = game.bat.at.offset(3 * way.dx, 3 * way.dy)
  expect screen[at.y / 2][at.x].char == '·'
}

// The character that shows a cell, on a screen that just fits a cave of 80 by 31.
fn glyph_at(game: Game, at: Point, shading: Shading) -> Glyph {
  glyphs(drawn(game, (80, 16), shading))[at.y / 2][at.x]
}

test "in one character, an owl's echo shows over a moth's, and a hunting owl's over an idle one's" {
  (upper, lower) = (Point { x: 10, y: 10 }, Point { x: 10, y: 11 })
  (first, second) = each((upper, lower), (lower, upper))
  (shown, light, hidden) = each(
    (Thing.idle_owl, idle_owl_light, Thing.moth),
    (Thing.hunting_owl, hurt_light, Thing.moth),
    (Thing.hunting_owl, hurt_light, Thing.idle_owl),
  )
  game = game_in_room(echoes: [(first, shown), (second, hidden)])
  expect glyph_at(game, upper, each(Shading.all)) is Glyph { char: 'Ö', color, .. }
    and color == light
}

test "the cave that's shown at the end has its owls, even one that's on top of the bat" {
  (dx, dy) = each((0, 0), (0, -1), (1, -1), (-1, 0), (3, 0))
  var game = game_in_room(energy: 750, owls: [from_bat(dx, dy), from_bat(30, 5)])
  game.call(:click)
  run(edit game, 750)
  shading = each(Shading.all)
  expect game.is_over()
  for owl in game.owls {
    expect glyph_at(game, owl.at, shading) is Glyph { char: 'Ö', color, .. }
      and color == idle_owl_light
  }
}

test "in the cave that's shown at the end, a hunting owl covers an idle one in its character" {
  // At 80 by 24, these two cells share the character in row 11.
  (woken, above) = (from_bat(12, 1), from_bat(12, 0))
  var game =
    game_in_room(bat: from_bat(0, 1), energy: 20, owls: each([woken, above], [above, woken]))
  game.call(:click)
  run(edit game, 20)
  expect game.stage is :starved and game.owls.all(owl => owl.is_hunting() == (owl.at == woken))

  palette = each(ColorSupport.all)
  var frame = Frame.new((80, 23))
  draw(edit frame, game, palette)
  expect frame.text().count("Ö") == 1 and frame.text().lines()[11].char_list()[woken.x] == 'Ö'
  owl = frame.runs()[11].first_where(run => run.text == "Ö") else panic("it isn't shown")
  expect is_red(owl.style.color) and owl.style.reverse == (palette is :no_color | :plain)
}

// How a terminal with this palette shows the owl whose echo is in this cell, on each tick until the
// echo has gone. The cave has to be 80 by 31.
fn owl_styles(edit game: Game, at: Point, palette: ColorSupport) -> List<Style> {
  var styles = List<Style>()
  while game.glimmers.echoes.get(at) is some(heard) {
    if heard.age == 0 { styles.clear() }
    var frame = Frame.new((80, 16)), display = tui.Display.new(tui.Modes { palette })
    var pane = tui.Pane.new(80, 16, 0)
    draw(edit frame, game, palette)
    _ = pane.push(display.draw(frame).bytes)
    owl = pane.row(at.y / 2).first_where(run => run.text == "Ö") else panic("it isn't shown")
    styles.push(owl.style)
    run(edit game, 1)
  }

  styles
}

// The light that xterm gives one of its 256 colors, other than the first 16.
fn light_in_256(color: tui.Color) -> Light {
  :numbered(number) = color else panic("it isn't one of them")
  if number >= 232 {
    gray = 8 + 10 * (number - 232)
    return Light { red: gray, green: gray, blue: gray }
  }

  levels: [u8; 6] = [0, 95, 135, 175, 215, 255]
  cube = number - 16
  Light { red: levels[cube / 36], green: levels[cube / 6 % 6], blue: levels[cube % 6] }
}

test "in 256 colors, a hunting owl's echo is red for all its 3 seconds, and an idle one's is gray" {
  call = each(Call.all)
  var game = game_in_room(owls: [from_bat(10, 0)])
  perch = game.owls[0].at
  game.call(call)
  run(edit game, 10)
  lights = owl_styles(edit game, perch, :ansi256).map(style => light_in_256(style.color))
  expect lights.size == 90
  for light in lights {
    expect light.green == light.blue
    expect if call is :click { light.red > light.green } else { light.red == light.green }
  }
}

fn is_red(color: tui.Color) -> Bool {
  match color {
    :red | :numbered(9) => true
    :numbered(16..=255) => light_in_256(color) is Light { red, green, blue } and red > green == blue
    :rgb(red, green, blue) => red > 3 * Int(max(green, blue))
    else => false
  }
}

// The faint glow behind a mark is left out, since it isn't enough to tell the mark by.
fn looks_of(owl: Thing, at: Point, palette: ColorSupport) -> List<Style> {
  var game = game_in_room(echoes: [(at, owl)], stage: :flying)
  owl_styles(edit game, at, palette).map(style => Style { ..style, background: :usual })
}

test "in 16 colors, a harmless owl's echo is gray from its first tick, until it fades to black" {
  for age, style in looks_of(:idle_owl, Point { x: 10, y: 10 }, :ansi16) {
    expect style.color is :white | :numbered(8) or (age > 75 and style.color is :black)
  }
}

test "on no terminal does a hunting owl's echo, at any age, look like a harmless one's" {
  palette = each(ColorSupport.all)
  at = Point { x: 10, y: each(10, 11) }
  (hunting, harmless) = (looks_of(:hunting_owl, at, palette), looks_of(:idle_owl, at, palette))
  expect hunting.size == 90 and harmless.size == 90
  expect not hunting.any(style => harmless.has(style))
  expect not harmless.any(style => is_red(style.color))
  expect palette is :no_color | :plain or hunting.all(style => is_red(style.color))
}
