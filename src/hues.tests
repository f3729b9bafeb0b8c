// Colors as the terminal library sends them where there are only 16.
import extra/tui { Color, Run, Style }

const names: List<Text> = ["black", "red", "green", "yellow", "blue", "magenta", "cyan", "white"]

// This is 30 to 37 for a dark color, and 90 to 97 for a bright one.
pub fn code(color: Color) -> Int {
  sent = tui.format_runs([Run { text: "x", style: Style { color } }], :ansi16)
  sent.cut('m').0.cut(';').1?.to_int() else panic("{sent} sets no color")
}

pub fn hue(color: Color) -> Text {
  if color is :usual { "usual" } else { names[code(color) % 10] }
}
