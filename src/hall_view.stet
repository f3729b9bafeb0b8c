// The panel beside the loom: how near the end is, and what each suitor remembers and sees.
import extra/tui { Color, Run, Style }
import ./cloth { Cloth, Dye }
import ./features { Feature, Line, Reading, corner_side }
import ./game { Game, complaints_to_discover, pace, strips_to_finish }
import ./ink { TextLine, alarm, calm, faint, plain, strong }
import ./loom_view
import ./suitors { Suitor, Watch }

// With more suitors than this, there's no room for blank rows between them.
const most_suitors_with_gaps = 4

// `shown` is the cloth on the screen, which may include a strip that's only being tried out.
pub fn lines(state: Game, shown: Cloth) -> List<TextLine> {
  var panel = meters(state, shown)
  for place, watch in state.watches {
    if place == 0 or state.watches.size <= most_suitors_with_gaps { panel.push([]) }
    panel.append(suitor_lines(state, watch, shown))
  }

  panel
}

// Each meter shows in a lighter shade what's still to come before the next evening.
fn meters(state: Game, shown: Cloth) -> List<TextLine> {
  (due, when) = match state.phase {
    // At night it's the full pace, since that says how many strips she has to lift.
    :night => (pace(state.day + 1), "tomorrow")
    :morning => (state.due_today(), "today")
    :over(_) => (0, "")
  }

  cloth_meter(shown.strips.size, due, when) + [suspicion_meter(state, shown)]
}

pub fn cloth_meter(woven: Size, due: Size, when: Str) -> List<TextLine> {
  var count: TextLine = [plain("           {woven} of {strips_to_finish} strips")]
  if due > 0 {
    forecast = ", +{due} {when}"
    count.push(if woven + due >= strips_to_finish { alarm(forecast) } else { faint(forecast) })
  }

  bar = meter(woven, due, strips_to_finish, ["█", "▒", "·"])
  [[strong("Cloth      "), Run { text: bar, style: loom_view.wood }], count]
}

fn suspicion_meter(state: Game, shown: Cloth) -> TextLine {
  made = state.complainers.size
  coming = if state.phase is :night {
    state.watches.count(watch => state.complaint(watch, shown) is not none)
  } else {
    0
  }

  var suspicion: TextLine = [
    strong("Suspicion  "),
    alarm(meter(made, coming, complaints_to_discover, ["● ", "◐ ", "○ "])),
    plain(" {made} of {complaints_to_discover}"),
  ]
  if coming > 0 { suspicion.push(alarm(", +{coming} at dawn")) }
  suspicion
}

fn meter(done: Size, coming: Size, limit: Size, marks: [Str; 3]) -> Text {
  var bar = ""
  for place in 0..limit {
    bar.add(
      if place < done { marks[0] } else if place < done + coming { marks[1] } else { marks[2] }
    )
  }

  bar
}

// The number that stands for a suitor on the loom.
pub fn badge(suitor: Suitor, is_content: Bool) -> Run {
  color: Color = if is_content { :cyan } else { :red }
  Run { text: "{Int(suitor) + 1}", style: Style { color, reverse: true, bold: true } }
}

fn suitor_lines(state: Game, watch: Watch, shown: Cloth) -> List<TextLine> {
  is_night = state.phase is :night
  complaint = state.complaint(watch, shown)
  var heading: TextLine = [
    badge(watch.suitor, complaint is none),
    strong(" {watch.suitor.title.pad_end(11)}"),
  ]
  heading.append(describe(watch.feature))
  heading.push(alarm(" {"●".repeat(state.suspicion(watch.suitor))}"))

  verdict = match (complaint is none, is_night) {
    (true, _) => calm("✓")
    (false, true) => alarm("✗ will see")
    (false, false) => alarm("✗ objects")
  }

  (before, after) = match complaint {
    some(made) => (reading_rows(made.evening), reading_rows(made.morning))
    none => {
      unchanged = reading_rows(watch.feature.read(shown))
      (unchanged, unchanged)
    }
  }

  if after.size != before.size { panic("two readings of one feature have the same form") }
  var block: List<TextLine> = [heading]
  for row in 0..before.size {
    block.push(
      if row == 0 {
        [
          faint("  evening "),
          before[0],
          faint(if is_night { " now " } else { " morning " }),
          after[0],
          plain(" "),
          verdict,
        ]
      } else {
        [
          plain(" ".repeat(10)),
          before[row],
          plain(" ".repeat(if is_night { 5 } else { 9 })),
          after[row],
        ]
      }
    )
  }

  block
}

fn dye_run(dye: Dye) -> Run { Run { text: dye.name, style: loom_view.dye_style(dye) } }

fn describe(feature: Feature) -> TextLine {
  match feature {
    :dye_in_line(dye, line) => [dye_run(dye), plain(" in {line_name(line)}")]
    :gaps_in_line(line) => [plain("gaps in {line_name(line)}")]
    :outline(corner) => [plain("{corner.title} outline")]
    :dye_at(square) => [plain("the color at {square.name()}")]
    :dye_in_all(dye) => [dye_run(dye), plain(" all over")]
  }
}

fn line_name(line: Line) -> Text {
  match line {
    :row(row) => "row {row + 1}"
    :column(column) => "column {cloth.column_name(column)}"
  }
}

// A reading is six columns wide. A shape takes a row for each of its own, and the others take one.
// A covered square's mark doesn't fill its row, so it stands apart from those above and below.
fn reading_rows(reading: Reading) -> List<Run> {
  match reading {
    :count(count) => [strong("{count}".pad_end(6))]
    :color(none) => [strong("bare  ")]
    :color(some(dye)) => [Run { text: dye.name.pad_end(6), style: loom_view.dye_style(dye) }]
    :shape(covered) => covered.chunks(corner_side).map(row => {
      plain(row.map(is_covered => if is_covered { "■ " } else { "· " }).join(""))
    })
  }
}
