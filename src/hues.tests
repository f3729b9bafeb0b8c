// Names a color by what the terminal library sends for it where there are only 16.
import extra/tui { Color, Run, Style }

const names: List<Text> = ["black", "red", "green", "yellow", "blue", "magenta", "cyan", "white"]

// A bright color has the same hue as its dark one.
pub fn hue(color: Color) -> Text {
  if color is :usual { return "usual" }
  sent = tui.format_runs([Run { text: "x", style: Style { color } }], :ansi16)
  code = sent.cut('m').0.cut(';').1?.to_int() else panic("{sent} sets no color")
  names[code % 10]
}
