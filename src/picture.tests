import random
import ./level { Level }

fn new_game(seed: Int = 7) -> Game {
  var rng = random.new(seed)
  Game.new(Level.new(80, 46, 1, edit rng), 1200)
}

fn run(edit game: Game, ticks: Int) {
  var rng = random.new(1)
  for _ in 0..ticks { game.tick(edit rng) }
}

fn drawn(game: Game, size: (Int, Int) = (80, 23), shading: Shading = :smooth) -> Frame {
  var frame = Frame.new(size)
  draw(edit frame, game, shading)
  frame
}

// The column and row of each character that isn't blank.
fn lit(frame: Frame) -> List<Point> {
  var places = List<Point>()
  for y, line in frame.text().lines() {
    for x, char in line.char_list() {
      if char != ' ' { places.push(Point { x, y }) }
    }
  }

  places
}

fn shows_only_the_bat(game: Game) -> Bool {
  places = lit(drawn(game))
  not places.is_empty()
    and places.all(at => at.is_within(2, Point { x: game.bat.at.x, y: game.bat.at.y / 2 }))
}

test "the cave is black until a call, and again soon after" {
  var game = new_game()
  expect shows_only_the_bat(game)
  expect drawn(game).runs().all(row => row.all(run => run.style.background == :rgb(0, 0, 0)))
  game.call(:cry)
  run(edit game, 36)
  expect lit(drawn(game)).size > 40
  run(edit game, 150)
  expect shows_only_the_bat(game)
}

test "the screen shows every echo in its place, and nothing that sound hasn't touched" {
  shading = each(Shading.all)
  var game = new_game()
  game.call(:cry)
  for _ in 0..45 {
    run(edit game, 1)
    places = Set.of(lit(drawn(game, shading: shading)))
    expect game.glimmers.echoes.all((at, _) => places.has(Point { x: at.x, y: at.y / 2 }))
    for place in places {
      expect [0, 1].any(half => {
        at = Point { x: place.x, y: 2 * place.y + half }
        game.glimmers.echoes.has(at)
          or at.is_within(2, game.bat.at)
          or game.rings.any(ring => ring.reaches(game.cave, at))
      })
    }
  }
}

test "a moth is drawn where it was heard, though it has fled" {
  var fled = 0
  for seed in 0..10 {
    var game = new_game(seed)
    game.call(:cry)
    run(edit game, 70)
    for at, heard in game.glimmers.echoes {
      if heard.thing is :moth {
        expect drawn(game).text().lines()[at.y / 2].char_list()[at.x] == 'ж'
        if game.moths.all(moth => moth.at != at) { fled += 1 }
      }
    }
  }

  expect fled >= 10
}

test "an echo only gets dimmer" {
  age = each(1..105)
  expect glimmer(rock_light, Echo { thing: :rock, age }).green
    <= glimmer(rock_light, Echo { thing: :rock, age: age - 1 }).green
}

test "the bat is in view on a screen of any size" {
  expect not lit(drawn(new_game(), (each(1, 2, 20, 81, 200), each(1, 2, 7, 24, 60)))).is_empty()
}

test "when the bat starves, the whole cave is shown" {
  var game = new_game()
  game.call(:click)
  run(edit game, 1199)
  expect shows_only_the_bat(game)
  run(edit game, 1)
  lines = drawn(game, shading: :coarse).text().lines().map(line => line.char_list())
  expect game.moths.all(moth => lines[moth.at.y / 2][moth.at.x] == 'ж')
  expect lines[game.exit.y / 2][game.exit.x] == '▒' and lines[0][79] != ' '
}
