// Draws a game. Each character shows two cells of the cave, one above the other, which makes cells
// square and rings round.
import colors { ColorSupport }
import extra/tui { Frame, Style }
import ./echo { Echo, Thing }
import ./game { Game }
import ./geometry { Direction, Point, cells_between }
import ./looks {
  Light, Mark, bat_light, black, brighter, click_light, cry_light, exit_light, flash_light,
  hurt_light, idle_owl_light, moth_light, rock_light, wing_light,
}
import ./sound { has_arrived }

// A terminal with few colors can't tell a faint ring from rock by shade, so there it gets dots.
type Shading = smooth | coarse

table shading_for(palette: ColorSupport) -> Shading {
  :true_color or :ansi256        => :smooth
  :ansi16 or :no_color or :plain => :coarse
}

// What one character shows. A mark takes the place of both its cells.
type Tile { upper: Light = black, lower: Light = black, mark: (Mark, Light)? = none }

// Only the characters that are lit, by column and row. `corner` is the cave's cell at the top left.
type Picture { corner: Point, tiles: Map<(Int, Int), Tile> = Map() }
  claim every method { @corner == old @corner }

fn Picture.place_of(self, at: Point) -> (Int, Int) {
  (at.x - @corner.x, (at.y - @corner.y).floor_div(2))
}

fn Picture.is_upper(self, at: Point) -> Bool { (at.y - @corner.y).floor_mod(2) == 0 }

// The cell that shares a character with this one.
fn Picture.other_half(self, at: Point) -> Point {
  at.step(if @is_upper(at) { :down } else { :up })
}

fn Picture.paint(edit self, at: Point, light: Light) {
  claim every game: Game {
    if shows_no_more(old self, game) and may_be_lit(at, game) { shows_no_more(self, game) }
  }

  is_upper = @is_upper(at)
  edit tile = @tiles.get_or_insert(@place_of(at), Tile {})
  if is_upper { tile.upper = light } else { tile.lower = light }
  tile.mark = none
}

// A mark covers whatever its character had, except that an idle owl never covers a hunting one.
fn Picture.mark(edit self, at: Point, mark: Mark, light: Light) {
  claim every game: Game {
    if shows_no_more(old self, game) and may_be_marked(at, mark, game) { shows_no_more(self, game) }
  }

  edit tile = @tiles.get_or_insert(@place_of(at), Tile {})
  match tile.mark {
    some((:hunting_owl, _)) if mark is :idle_owl => {}
    some((earlier, rival)) if earlier == mark => tile = Tile {
      mark: (mark, brighter(light, rival)),
    }
    else => tile = Tile { mark: (mark, light) }
  }
}

pub fn draw(edit frame: Frame, game: Game, palette: ColorSupport) {
  corner = Point {
    x: first_shown(game.cave.width, frame.columns, game.bat.at.x),
    y: first_shown(game.cave.height, 2 * frame.rows, game.bat.at.y),
  }

  picture = Picture.of(game, corner, shading_for(palette))
  looks.blacken(edit frame)
  for (column, row), tile in picture.tiles { tile.put(edit frame, column, row, palette) }
}

fn Picture.of(game: Game, corner: Point, shading: Shading) -> Picture {
  // Until the flight is over, the cave is black but for the bat, its rings and their echoes.
  claim result.corner == corner
  claim if not game.is_over() { shows_no_more(result, game) }

  var picture = Picture { corner }
  if game.is_over() {
    picture.add_whole_cave(game, shading)
  } else {
    picture.add_rings(game, shading)
    picture.add_echoes(game, shading)
    picture.add_crumbs(game, shading)
  }

  picture.add_bat(game, shading)

  // These go over the bat, which would otherwise hide an owl that got it from close by.
  if game.is_over() { picture.add_owls(game) }
  picture
}

// Each half of a character that's lit, and each mark, stands for a cell that the bat knows about.
spec fn shows_no_more(picture: Picture, game: Game) -> Bool {
  every place, tile in picture.tiles { is_explained(tile, place, picture.corner, game) }
}

spec fn is_explained(tile: Tile, place: (Int, Int), corner: Point, game: Game) -> Bool {
  (tile.upper == black or any at: Point { is_at(at, place, 0, corner) and may_be_lit(at, game) })
    and (tile.lower == black
      or any at: Point { is_at(at, place, 1, corner) and may_be_lit(at, game) })
    and if tile.mark is some((mark, _)) {
      any at: Point {
        (is_at(at, place, 0, corner) or is_at(at, place, 1, corner))
          and may_be_marked(at, mark, game)
      }
    } else {
      true
    }
}

// Whether this is the cell in a character's upper half (0) or its lower (1).
spec fn is_at(cell: Point, place: (Int, Int), half: Int, corner: Point) -> Bool {
  cell.x == corner.x + place.0 and cell.y == corner.y + 2 * place.1 + half
}

spec fn may_be_lit(at: Point, game: Game) -> Bool {
  has_echo_of(:rock, at, game)
    or has_echo_of(:exit, at, game)
    or has_ring_in(at, game)
    or is_near(at, game.bat.at, 1)
    or any crumbs in game.crumbs { is_near(at, crumbs.at, 3) }
}

spec fn may_be_marked(at: Point, mark: Mark, game: Game) -> Bool {
  match mark {
    :ring => has_ring_in(at, game)
    :exit => has_echo_of(:exit, at, game)
    :moth => has_echo_of(:moth, at, game)
    :idle_owl => has_echo_of(:idle_owl, at, game)
    :hunting_owl => has_echo_of(:hunting_owl, at, game)
  }
}

spec fn has_echo_of(thing: Thing, at: Point, game: Game) -> Bool {
  game.glimmers.echoes.get(at) is some(heard) and heard.thing == thing
}

spec fn has_ring_in(at: Point, game: Game) -> Bool {
  any ring in game.rings { has_arrived(ring, game.cave, at) }
}

spec fn is_near(a: Point, b: Point, cells: Int) -> Bool {
  (a.x - b.x).abs() <= cells and (a.y - b.y).abs() <= cells
}

// Along one axis, centers a cave that fits the screen, and scrolls one that doesn't with the bat.
fn first_shown(cave_size: Size, screen_size: Size, bat: Int) -> Int {
  claim if 0 <= bat < cave_size and screen_size > 0 { result <= bat < result + screen_size }
  claim if cave_size <= screen_size { result <= 0 and cave_size <= result + screen_size }

  hidden = cave_size - screen_size
  if hidden <= 0 { hidden / 2 } else { (bat - screen_size / 2).clamp(0, hidden) }
}

fn Tile.put(self, edit frame: Frame, column: Int, row: Int, palette: ColorSupport) {
  if @mark is some((mark, light)) {
    frame.put(column, row, mark.symbol, style_of(mark, light, palette))
  } else if @upper == black {
    frame.put(column, row, "▄", @lower.style())
  } else if @lower == black or shading_for(palette) is :smooth {
    frame.put(column, row, "▀", @upper.style(@lower))
  } else {
    frame.put(column, row, "█", brighter(@upper, @lower).style())
  }
}

// A hunting owl never looks like an idle one. It's red, or in reverse video if there's no color.
fn style_of(mark: Mark, light: Light, palette: ColorSupport) -> Style {
  is_hunter = mark is :hunting_owl
  color = if is_hunter { nearest_red(light, palette) } else { light }
  glow = if shading_for(palette) is :smooth { light.dimmed(22) } else { black }
  Style { ..color.style(glow), bold: true, reverse: is_hunter and palette is :no_color | :plain }
}

// Of the 256 colors, the darkest red has this much.
const darkest_red = 95

// A terminal shows the nearest color that it has, and for a fading red that can be brown, or the
// gray of an idle owl. So this keeps to the reds that it has.
fn nearest_red(light: Light, palette: ColorSupport) -> Light {
  red = max(light.red, darkest_red)
  match palette {
    :ansi256 => Light { red, green: light.green, blue: light.green }
    :ansi16 => Light { ..light, red }
    :true_color | :no_color | :plain => light
  }
}

fn Picture.add_rings(edit self, game: Game, shading: Shading) {
  claim if shows_no_more(old self, game) { shows_no_more(self, game) }

  for ring in game.rings {
    light = (if ring.call is :cry { cry_light } else { click_light }).dimmed(
      100 - 45 * ring.radius / ring.call.reach
    )
    for at in ring.cells() {
      if not ring.reaches(game.cave, at) { continue }

      // The ring is brightest just behind its front, which smooths its outline.
      behind = F64(ring.radius) - F64(at.squared_distance(ring.origin)).sqrt()
      strength = (100.0 - 70.0 * (behind - 0.8).abs()).to_int_clamped(0, 100)
      match shading {
        :smooth => @paint(at, light.dimmed(strength))
        :coarse => if strength > 60 { @mark(at, :ring, rock_light) }
      }
    }
  }
}

fn Picture.add_echoes(edit self, game: Game, shading: Shading) {
  claim if shows_no_more(old self, game) { shows_no_more(self, game) }

  for at, heard in game.glimmers.echoes {
    if heard.thing is :rock { @paint(at, glimmer(rock_light.dimmed(grain(at)), heard)) }
  }

  // The exit, the moths and then the owls go later, so that a cell which shares their character
  // doesn't paint over their marks.
  for at, heard in game.glimmers.echoes {
    if heard.thing is :exit {
      @add_exit(at, game.exit, glimmer(exit_light, heard), shading)
    }
  }

  for at, heard in game.glimmers.echoes {
    if heard.thing is :moth { @mark(at, :moth, glimmer(moth_light, heard)) }
  }

  for at, heard in game.glimmers.echoes {
    // The bat's body would cover the mark, which by then would have wiped the cell beside it.
    if not heard.thing.is_owl() or @place_of(at) == @place_of(game.bat.at) { continue }
    (mark, light) = owl_look(heard.thing is :hunting_owl)
    @mark(at, mark, glimmer(light, heard))
  }
}

table owl_look(is_hunting: Bool) -> (Mark, Light) {
  true  => (:hunting_owl, hurt_light)
  false => (:idle_owl, idle_owl_light)
}

// One cell of the exit, which is a hole with a bright rim.
fn Picture.add_exit(edit self, at: Point, exit: Point, light: Light, shading: Shading) {
  match shading {
    :smooth => @paint(at, light.dimmed(25 + 15 * at.squared_distance(exit)))
    :coarse => @mark(at, :exit, light)
  }
}

// An echo flashes white, settles to its own color, and then fades to black ever faster. An owl's
// doesn't flash, since its color is a warning, and quick clicks would keep it white.
fn glimmer(light: Light, heard: Echo) -> Light {
  flash_ticks = 8
  if heard.age < flash_ticks {
    if heard.thing.is_owl() { return light }
    return flash_light.toward(light, 100 * heard.age / flash_ticks)
  }

  spent = 100 * (heard.age - flash_ticks) / (heard.thing.lifetime - flash_ticks)
  light.dimmed(100 - 92 * spent * spent / 10_000)
}

// A brightness that's fixed for each cell, and makes the rock look rough.
fn grain(at: Point) -> Int {
  68 + (at.x * at.x * 7 + at.y * at.y * 13 + at.x * at.y * 5) % 33
}

// Once a flight is over, the player gets to see what was there all along.
fn Picture.add_whole_cave(edit self, game: Game, shading: Shading) {
  last = Point { x: game.cave.width - 1, y: game.cave.height - 1 }
  for at in cells_between(Point { x: 0, y: 0 }, last) {
    if not game.cave.is_open(at) {
      is_wall = Direction.all.any(side => game.cave.is_open(at.step(side)))
      @paint(at, rock_light.dimmed(grain(at) / if is_wall { 1 } else { 5 }))
    } else if echo.is_in_exit(at, game.exit) {
      @add_exit(at, game.exit, exit_light, shading)
    }
  }

  for moth in game.moths { @mark(moth.at, :moth, moth_light) }
}

fn Picture.add_owls(edit self, game: Game) {
  for owl in game.owls {
    (mark, light) = owl_look(owl.is_hunting())
    @mark(owl.at, mark, light)
  }
}

// Paints a wing or a crumb, unless that would hide an echo or change its color. The echo of a moth
// or an owl takes up a whole character, and with few colors, so does any other.
fn Picture.add_trimming(edit self, at: Point, light: Light, game: Game, shading: Shading) {
  if game.glimmers.echoes.has(at) { return }
  if game.glimmers.echoes.get(@other_half(at)) is some(heard)
      and (heard.thing is :moth or heard.thing.is_owl() or shading is :coarse) {
    return
  }

  @paint(at, light)
}

fn Picture.add_crumbs(edit self, game: Game, shading: Shading) {
  claim if shows_no_more(old self, game) { shows_no_more(self, game) }

  for crumbs in game.crumbs {
    spread = 1 + crumbs.age / 4
    for way in Direction.all {
      at = crumbs.at.offset(spread * (way.dx + way.dy), spread * (way.dy - way.dx))
      @add_trimming(at, moth_light.dimmed(100 - 25 * spread), game, shading)
    }
  }
}

fn Picture.add_bat(edit self, game: Game, shading: Shading) {
  claim if shows_no_more(old self, game) { shows_no_more(self, game) }

  is_hurt = game.bat.flash_ticks_left > 0
  lift = if game.stage is :flying { [-1, 0, 1, 0][game.ticks / 3 % 4] } else { -1 }
  for side in [-1, 1] {
    wing = game.bat.at.offset(side, lift)
    @add_trimming(wing, if is_hurt { hurt_light } else { wing_light }, game, shading)
  }

  // With few colors, a character has only one, and that has to be the bat's.
  if shading is :coarse { @tiles[@place_of(game.bat.at)] = Tile {} }
  @paint(game.bat.at, if is_hurt { hurt_light } else { bat_light })
}
