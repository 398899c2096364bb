import ./app { Command, app_with, leave_with, started }
import ./digging { Depth }
import ./flights { fly, route_of }
import ./game { Stage, from_bat, game_in_room }
import ./player { Player, cave_2_notice, player_leaving }

// The rows that `draw_notice` writes on an empty frame of this size, without their margins.
fn rows_of(app: App, columns: Int, rows: Int) -> List<Text> {
  var frame = Frame.new((columns, rows))
  draw_notice(edit frame, app)
  frame.runs().map(row => Text(row.map(run => run.text).join("").trim()))
}

fn words_of(rows: [Text]) -> List<Text> {
  rows.flat_map(row => row.words().map(word => Text(word)))
}

// The title.

test "the title explains the calls and the owls, and keeps its prompt on a short screen" {
  var player = Player {}
  expect player.sees("scatter the moths") and player.sees("sneak up")
  expect player.sees("Owls Ö hunt by your clicks. A cry dazes them.")
  player.session.resize((40, 5))
  expect player.sees("Press Enter")
}

test "the title says that energy carries over, and shows whole at 80 by 24, with its bat" {
  var player = Player {}
  lines = player.frame().text().lines().map(line => Text(line.trim()))
  expect lines.filter(line => not line.is_empty()) == [
    "▄▄█▀    ▄ ▄    ▀█▄▄",
    "▄█████▄▄▄ ███ ▄▄▄█████▄",
    "█████████████████████████",
    "█▀  ▀█▀ ▀▀█████▀▀ ▀█▀  ▀█",
    "▀█▀",
    "B A T   I N   A   B L A C K   C A V E",
    "Arrows, WASD  fly; steer backward to hover",
    "Space         cry: see far, but scatter the moths",
    "C or K        click: see near, and sneak up",
    "P, Q          pause, quit",
    "Eat moths ж to keep flying, and keep off the rock.",
    "Your energy carries over to the next cave.",
    "Owls Ö hunt by your clicks. A cry dazes them.",
    "Find the green exit. The arrow points toward it.",
    "Press Enter to begin",
  ]
}

test "at 40 by 24, the title has every word that it does at 80 by 24" {
  var player = Player {}
  player.session.resize((40, 24))
  expect player.rows() == [
    "B A T   I N   A   B L A C K   C A V E",
    "Arrows, WASD  fly; steer backward to",
    "hover",
    "Space         cry: see far, but scatter",
    "the moths",
    "C or K        click: see near, and sneak",
    "up",
    "P, Q          pause, quit",
    "Eat moths ж to keep flying, and keep off",
    "the rock.",
    "Your energy carries over to the next",
    "cave.",
    "Owls Ö hunt by your clicks. A cry dazes",
    "them.",
    "Find the green exit. The arrow points",
    "toward it.",
    "Press Enter to begin",
  ]
}

test "from 40 columns up, the title has all its words, and a short screen loses only its top" {
  title = App.new(:given(3))
  bat = words_of(emblem.map(line => Text(line)))
  whole = words_of(rows_of(title, 80, 23))[bat.size..]
  for columns in 40..=80 {
    for rows in 1..=30 {
      shown = words_of(rows_of(title, columns, rows))
      expect shown.last_items(4) == ["Press", "Enter", "to", "begin"]
      if shown.size <= whole.size {
        expect shown == whole.last_items(shown.size) and (shown == whole or rows < 20)
      } else {
        expect shown == bat + whole
      }
    }
  }
}

// How notices are laid out.

test "at 80 by 24, each notice takes one row" {
  stage = each(Stage.roosting, Stage.escaped, Stage.starved, Stage.caught)
  app = app_with(game_in_room(energy: each(30, 600), stage: stage), each(1, 2, 100))
  expect rows_of(app, 80, 23).count(row => not row.is_empty()) == 1
}

test "at 40 by 24, a long notice goes on in the next row" {
  var player = player_leaving(1, 600)
  player.session.resize((40, 24))
  player.press("\r")
  expect player.sees("Cave 2. Owls hunt by your clicks. Press")
    and player.sees("Space to daze them.")
  player.starve()
  expect player.sees("Too hungry to fly. Press Enter to start")
    and player.sees("over, or Q to quit.")
}

type Short = Int where 3 <= it <= 30

test "from 40 columns up, every notice has all its words, in as few rows as it can, at its edge" (
  depth: Depth,
  energy: Energy,
  rows: Short,
) {
  // The last cave that an Int can count has no next one to name.
  if depth == Int.max_value() { return }
  for (stage, command) in [
    (Stage.roosting, Command.confirm),
    (Stage.flying, Command.pause),
    (Stage.flying, Command.quit),
    (Stage.escaped, Command.confirm),
    (Stage.starved, Command.confirm),
    (Stage.caught, Command.confirm),
  ] {
    for is_bat_low in [false, true] {
      bat = from_bat(0, if is_bat_low { 10 } else { -10 })
      var app = app_with(game_in_room(bat: bat, energy: energy, stage: stage), depth)
      _ = app.obey(command, 80, 46)
      whole = words_of(rows_of(app, 200, rows))
      expect whole.size >= 9
      for columns in 40..=80 {
        shown = rows_of(app, columns, rows)
        used = shown.count(row => not row.is_empty())
        notice = if is_bat_low { shown.first_items(used) } else { shown.last_items(used) }
        expect words_of(notice) == whole
        for i in 1..used {
          expect "{notice[i - 1]} {words_of(notice[i..])[0]}".char_count() > columns
        }
      }
    }
  }
}

// The advice with which a cave opens.

test "caves other than the second open with the usual advice" {
  depth = each(1, 3, 4)
  var player = Player { app: app_with(game_in_room(), depth) }
  expect player.sees("Cave {depth}. Press Space to cry out, and an arrow to fly.")
}

fn starving_notice(depth: Int) -> Text {
  "Cave {depth}. You're starving. Press C to click, as a cry scatters the moths."
}

test "a starving bat is told to click, until its first move or call, and Space still cries" {
  var player = Player { app: App.new(:given(11)) }
  player.press("\r")
  leave_with(edit player.app, 30)
  player.press("\r")
  expect player.sees("energy  2s") and player.sees(starving_notice(2))
  key = each("d", "c", " ")
  player.press(key)
  expect not player.sees("starving")
  expect player.game().rings.any(ring => ring.call is :cry) == (key == " ")
}

test "a bat is starving at 8 seconds, but not at a tick more" {
  (depth, energy, notice) = each(
    (1, 240, starving_notice(2)),
    (1, 241, Text(cave_2_notice)),
    (2, 600, Text("Cave 3. Press Space to cry out, and an arrow to fly.")),
  )
  var player = player_leaving(depth, energy)
  player.press("\r")
  expect player.sees(notice)
}

fn opening_notice(app: App) -> Text { rows_of(app, 200, 23).join("") }

test "any cave that opens with 8 seconds or less says to click, and any other to cry" (
  depth: Depth,
  energy: Energy,
) {
  shown = opening_notice(app_with(game_in_room(energy: energy), depth))
  expect shown.starts_with("Cave {depth}. ")
  expect shown.contains("Press C") == (energy <= 8 * 30)
  expect shown.contains("Press Space") == (energy > 8 * 30)
}

test "a starving bat that does as it's told can still get out, at full speed or half" {
  seed = u64(each(0..100))
  var opened = started(seed)
  leave_with(edit opened, 30)
  _ = opened.obey(:proceed, 80, 46)
  route = route_of(seed, 2)
  for pause in [0, 4] {
    var flown = copy opened
    _ = flown.obey(
      :call(if opening_notice(opened).contains("Press C") { :click } else { :cry }),
      80,
      46,
    )
    fly(edit flown, route, pause)
    expect flown.game?.stage == some(:escaped)
  }
}

// The status line.

test "the arrow points to the exit, and the first hint goes at the first call" {
  var player = Player {}
  player.press("\r")
  expect player.game().exit.x > player.game().bat.at.x + 40
  expect (player.sees("exit →") or player.sees("exit ↗")) and player.sees("Press Space")
  player.press(" ")
  expect not player.sees("Press Space")
}

test "from 40 columns up, the status line has the energy, the cave, the arrow and any warning" {
  (depth, moths) = each((2, 0), (12, 57), (12, 130), (1000, 9999))
  var calm = Player { app: app_with(game_in_room(owls: [from_bat(10, 0)]), depth, moths) }
  var hunted = Player { app: calm.app }
  hunted.press("c")
  hunted.wait(10)
  for columns in 40..=64 {
    calm.session.resize((columns, 24))
    hunted.session.resize((columns, 24))
    for text in ["energy 20s", "cave {depth} ", "exit →"] {
      expect calm.status().contains(text) and hunted.status().contains(text)
    }

    expect hunted.status().contains("Owl!") and not calm.status().contains("Owl!")
  }
}

test "the gauge is yellow down to 9 seconds, and red from 8" {
  var player = Player {}
  player.press("\rc")
  for seconds in reverse 1..=25 {
    for ticks in [29, 1] {
      gauge = player.frame().runs()[23].first_where(run => run.text.contains("━"))
        else panic("it's empty")
      expect player.status().contains(" {seconds}s ")
      expect gauge.style.color == if seconds > 8 { :rgb(255, 215, 90) } else { :rgb(255, 70, 60) }
      for _ in 0..ticks { player.app.tick() }
    }
  }
}

test "on a narrow screen, the gauge shrinks to leave room for the rest" {
  (columns, status) = each(
    (44, " energy 25s ━━━━━━━────  cave 1  ж 0  exit →"),
    (40, " energy 25s ━━━━━──  cave 1  ж 0  exit →"),
  )
  var player = Player {}
  player.press("\r")
  player.session.resize((columns, 24))
  expect player.status() == status
}
