// The colors and symbols. Every symbol on the map is two columns wide, so that tiles look square,
// and they can all be told apart without color.
import extra/tui { Color, Run, Style }
import ./floodplain { Ground }
import ./forecast { Verdict }
import ./plants { Plant }
import ./stones { Rock }

pub const green = Color.rgb(120, 230, 100)
pub const yellow = Color.rgb(235, 220, 90)
pub const orange = Color.rgb(255, 155, 70)
pub const red = Color.rgb(255, 105, 105)
pub const leaf = Color.rgb(96, 160, 80)
pub const dust = Color.rgb(210, 160, 80)
pub const parched = Color.rgb(96, 70, 30)
pub const way_color = Color.rgb(255, 255, 255)

pub const her_style = Style { color: :rgb(255, 245, 210), bold: true, reverse: true }
pub const cursor_style = Style { color: :rgb(255, 130, 255), reverse: true, underline: true }

// Each tile shows one of the `marks`, to give the ground a texture.
pub data GroundLook { background: Color, color: Color, marks: [Str; 4] }

pub fn GroundLook.style(self) -> Style { Style { color: @color, background: @background } }

pub table ground_look(ground: Ground) -> GroundLook {
  :meadow   => GroundLook { background: :rgb(30, 46, 26), color: :rgb(62, 88, 50), marks: ["  ", "  ", " '", "  "] }
  :salt_pan => GroundLook { background: :rgb(74, 72, 62), color: :rgb(160, 156, 140), marks: [". ", "  ", " .", " ."] }
  :mud      => GroundLook { background: :rgb(56, 40, 26), color: :rgb(112, 84, 54), marks: ["- ", " _", " -", "_ "] }
  :stream   => GroundLook { background: :rgb(24, 66, 104), color: :rgb(84, 140, 210), marks: ["~ ", " ~", "~ ", " ~"] }
  :gravel   => GroundLook { background: :rgb(70, 84, 98), color: :rgb(160, 170, 180), marks: ["::", ":.", ".:", "::"] }
  :pool     => GroundLook { background: :rgb(10, 28, 70), color: :rgb(70, 105, 220), marks: ["≈≈"; 4] }
  :thicket  => GroundLook { background: :rgb(24, 26, 18), color: :rgb(104, 92, 62), marks: ["##"; 4] }
  :forest   => GroundLook { background: :rgb(8, 66, 40), color: :rgb(50, 175, 110), marks: ["▲ ", " ▲", "▲▲", "▲▲"] }
}

// The drought gives every ground the same colors, and leaves its marks.
pub fn land_look(ground: Ground, is_dry: Bool) -> GroundLook {
  look = ground_look(ground)
  if is_dry { GroundLook { ..look, background: parched, color: dust } } else { look }
}

pub table plant_symbol(plant: Plant) -> Str {
  :moss      => ",,"
  :horsetail => "||"
  :ginkgo    => "♣♣"
  :fern      => "ψψ"
  :tree_fern => "YY"
  :cycad     => "**"
}

pub table rock_symbol(rock: Rock) -> Str {
  :mudstone  => "o "
  :sandstone => "● "
  :quartz    => "◆ "
  :granite   => "■ "
}

pub table rock_color(rock: Rock) -> Color {
  :mudstone  => :rgb(165, 158, 145)
  :sandstone => :rgb(235, 195, 130)
  :quartz    => :rgb(170, 240, 255)
  :granite   => :rgb(255, 170, 215)
}

pub table verdict_color(verdict: Verdict) -> Color {
  :fully  => green
  :mostly => yellow
  :poorly => orange
  :barely => red
}

pub fn plain(text: Str) -> Run { Run { text } }
pub fn faint(text: Str) -> Run { Run { text, style: Style { dim: true } } }
pub fn strong(text: Str) -> Run { Run { text, style: Style { bold: true } } }
pub fn colored(text: Str, color: Color) -> Run { Run { text, style: Style { color } } }

// A bar that's empty only when the amount is 0.
pub fn gauge(amount: Int, full: Int, cells: Int, color: Color) -> List<Run> {
  require 0 <= amount <= full

  filled = (amount * cells).ceil_div(full)
  [colored("━".repeat(filled), color), faint("─".repeat(cells - filled))]
}
