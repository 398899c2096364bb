import ./app { Command, app_with, leave_with, started }
import ./digging { Depth }
import ./flights { fly, route_of }
import ./game { Stage, from_bat, game_in_room }

// The rows that `draw_notice` writes on an empty frame of this size, without their margins.
fn rows_of(app: App, columns: Int, rows: Int) -> List<Text> {
  var frame = Frame.new((columns, rows))
  draw_notice(edit frame, app)
  frame.runs().map(row => Text(row.map(run => run.text).join("").trim()))
}

fn words_of(rows: [Text]) -> List<Text> {
  rows.flat_map(row => row.words().map(word => Text(word)))
}

type Short = Int where 3 <= it <= 30

test "from 40 columns up, every notice has all its words, in as few rows as it can, at its edge" (
  depth: Depth,
  energy: Energy,
  rows: Short,
) {
  // The last cave that an Int can count has no next one to name.
  if depth == Int.max_value() { return }
  for (stage, command) in [
    (Stage.roosting, Command.confirm),
    (Stage.flying, Command.pause),
    (Stage.flying, Command.quit),
    (Stage.escaped, Command.confirm),
    (Stage.starved, Command.confirm),
    (Stage.caught, Command.confirm),
  ] {
    for is_bat_low in [false, true] {
      bat = from_bat(0, if is_bat_low { 10 } else { -10 })
      var app = app_with(game_in_room(bat: bat, energy: energy, stage: stage), depth)
      _ = app.obey(command, 80, 46)
      whole = words_of(rows_of(app, 200, rows))
      expect whole.size >= 9
      for columns in 40..=80 {
        shown = rows_of(app, columns, rows)
        used = shown.count(row => not row.is_empty())
        notice = if is_bat_low { shown.first_items(used) } else { shown.last_items(used) }
        expect words_of(notice) == whole
        for i in 1..used {
          expect "{notice[i - 1]} {words_of(notice[i..])[0]}".char_count() > columns
        }
      }
    }
  }
}

test "from 40 columns up, the title has all its words, and a short screen loses only its top" {
  title = App.new(3)
  bat = words_of(emblem.map(line => Text(line)))
  whole = words_of(rows_of(title, 80, 23))[bat.size..]
  for columns in 40..=80 {
    for rows in 1..=30 {
      shown = words_of(rows_of(title, columns, rows))
      expect shown.last_items(4) == ["Press", "Enter", "to", "begin"]
      if shown.size <= whole.size {
        expect shown == whole.last_items(shown.size) and (shown == whole or rows < 20)
      } else {
        expect shown == bat + whole
      }
    }
  }
}

test "at 80 by 24, each notice takes one row" {
  stage = each(Stage.roosting, Stage.escaped, Stage.starved, Stage.caught)
  app = app_with(game_in_room(energy: each(30, 600), stage: stage), each(1, 2, 100))
  expect rows_of(app, 80, 23).count(row => not row.is_empty()) == 1
}

fn opening_notice(app: App) -> Text { rows_of(app, 200, 23).join("") }

test "any cave that opens with 8 seconds or less says to click, and any other to cry" (
  depth: Depth,
  energy: Energy,
) {
  shown = opening_notice(app_with(game_in_room(energy: energy), depth))
  expect shown.starts_with("Cave {depth}. ")
  expect shown.contains("Press C") == (energy <= 8 * 30)
  expect shown.contains("Press Space") == (energy > 8 * 30)
}

test "a starving bat that does as it's told can still get out, at full speed or half" {
  seed = u64(each(0..100))
  var opened = started(seed)
  leave_with(edit opened, 30)
  _ = opened.obey(:proceed, 80, 46)
  route = route_of(seed, 2)
  for pause in [0, 4] {
    var flown = copy opened
    _ = flown.obey(
      :call(if opening_notice(opened).contains("Press C") { :click } else { :cry }),
      80,
      46,
    )
    fly(edit flown, route, pause)
    expect flown.game?.stage == some(:escaped)
  }
}
