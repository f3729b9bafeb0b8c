// Pieces of styled text.
import extra/tui { Run, Style }

// One row of the screen.
pub type TextLine = List<Run>

pub fn plain(text: Str) -> Run { Run { text } }
pub fn strong(text: Str) -> Run { Run { text, style: Style { bold: true } } }
pub fn faint(text: Str) -> Run { Run { text, style: Style { dim: true } } }
pub fn alarm(text: Str) -> Run { Run { text, style: Style { color: :red, bold: true } } }
pub fn calm(text: Str) -> Run { Run { text, style: Style { color: :green } } }
