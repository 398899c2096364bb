// The colors and marks that stand for things, both in the cave's picture and in the words around
// it.
import extra/tui { Frame, Style }

pub data Light { red: u8, green: u8, blue: u8 }

pub const black = Light { red: 0, green: 0, blue: 0 }
pub const moth_light = Light { red: 255, green: 215, blue: 90 }
pub const exit_light = Light { red: 90, green: 255, blue: 140 }
pub const bat_light = Light { red: 255, green: 190, blue: 235 }
pub const hurt_light = Light { red: 255, green: 70, blue: 60 }
pub const wing_light = Light { red: 200, green: 110, blue: 220 }
pub const idle_owl_light = Light { red: 190, green: 190, blue: 190 }
pub const flash_light = Light { red: 235, green: 250, blue: 255 }
pub const rock_light = Light { red: 95, green: 160, blue: 215 }
pub const cry_light = Light { red: 50, green: 80, blue: 200 }
pub const click_light = Light { red: 10, green: 125, blue: 135 }

// A mark fills a whole character. The two owls differ only in their style.
pub table Mark | symbol: Str {
  ring         | "·"
  exit         | "▒"
  moth         | "ж"
  idle_owl     | "Ö"
  hunting_owl  | "Ö"
}

// The light that's `percent` of the way from this one to `other`.
pub fn Light.toward(self, other: Light, percent: Int) -> Light {
  Light {
    red: u8(@red + (Int(other.red) - @red) * percent / 100),
    green: u8(@green + (Int(other.green) - @green) * percent / 100),
    blue: u8(@blue + (Int(other.blue) - @blue) * percent / 100),
  }
}

pub fn Light.dimmed(self, percent: Int) -> Light { black.toward(self, percent) }

// Where two cells have to share a color, they get this one. The dimmer may look black.
pub fn brighter(a: Light, b: Light) -> Light {
  if Int(a.red) + a.green + a.blue >= Int(b.red) + b.green + b.blue { a } else { b }
}

// The background is set too, so that the cave is black on a light terminal.
pub fn Light.style(self, background: Light = black) -> Style {
  Style {
    color: :rgb(@red, @green, @blue),
    background: :rgb(background.red, background.green, background.blue),
  }
}

pub fn blacken(edit frame: Frame) {
  blank = " ".repeat(frame.columns)
  for row in 0..frame.rows { frame.put(0, row, blank, black.style()) }
}
