// The words on the screen: the status line, and the notices that are laid over the cave.
import extra/tui { Frame }
import ./app { App }
import ./bat { Energy }
import ./game { ticks_per_second }
import ./picture { Light, bat_light, exit_light, hurt_light, moth_light }

const text_light = Light { red: 200, green: 200, blue: 200 }
const hint_light = Light { red: 130, green: 130, blue: 130 }

const gauge_width = 12
const hungry_energy = 8 * ticks_per_second

pub fn draw_status(edit frame: Frame, app: App) {
  picture.blacken(edit frame)
  current = app.game else return
  energy = current.bat.energy
  energy_light = if energy <= hungry_energy { hurt_light } else { moth_light }
  filled = (energy * gauge_width).ceil_div(bat.full_energy)
  frame.put(0, 0, " energy {seconds(energy).pad_start(3)} ", text_light.style())
  frame.append("━".repeat(filled), energy_light.style())
  frame.append("─".repeat(gauge_width - filled), hint_light.dimmed(60).style())
  frame.append("  cave {app.depth}  {picture.moth_mark} {app.moths_eaten()}", text_light.style())
  frame.append("  Space cry  C click  P pause", hint_light.style())
}

fn seconds(energy: Energy) -> Text { "{energy.ceil_div(ticks_per_second)}s" }

pub fn draw_notice(edit frame: Frame, app: App) {
  current = app.game else {
    picture.blacken(edit frame)
    return put_centered(edit frame, frame.rows / 2, "Press Enter to fly", bat_light)
  }

  if app.is_paused {
    put_centered(edit frame, 0, "Paused. Press P to fly on, or Q to quit.", text_light)
  }

  match current.stage {
    :roosting | :flying => {}
    :escaped => put_centered(
      edit frame,
      0,
      "You found the way on! Press Enter for cave {app.depth + 1}.",
      exit_light,
    )
    :starved => put_centered(
      edit frame,
      0,
      "Too hungry to fly. Press Enter to start over, or Q to quit.",
      hurt_light,
    )
  }
}

fn put_centered(edit frame: Frame, row: Int, text: Str, light: Light) {
  frame.put(max((frame.columns - text.char_count()) / 2 - 1, 0), row, " {text} ", light.style())
}
