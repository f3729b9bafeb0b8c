import ./hues { code, hue }
import ./samples { across, at, cloth_of, down }

// The start of the first rows of a frame.
fn top_left(frame: Frame, columns: Size, rows: Size) -> List<Text> {
  var cropped = Frame.new((columns, rows))
  cropped.put_frame(0, 0, frame)
  cropped.text().lines().map(line => "{line.trim_end()}")
}

test "a newer strip is drawn over an older one, which looks pinned" {
  frame = draw(cloth_of([across(:red, "A2", 3), down(:blue, "B1", 3)]), none)
  expect top_left(frame, 15, 8) == [
    "    A   B   C",
    "  ╭────────────",
    "1 │ ·  ╭B─╮ ·",
    "  │    │  │",
    "2 │╭r┄┄│B │┄r┄╮",
    "  │╰┄┄┄│  │┄┄┄╯",
    "3 │ ·  │B │ ·",
    "  │    ╰──╯",
  ]
}

test "the cursor marks its square, and the strip that shows there" {
  frame = draw(cloth_of([across(:red, "A1", 2)]), at("B1"))
  expect top_left(frame, 11, 4)[2..] == ["1 │╔R═══R═╗", "  │╚════▲▲╝"]
}

test "a corner's bracket runs along its own two sides" {
  (corner, edge_row, edge_columns, flank_column, flank_rows) = each(
    (Corner.top_left, 1, (3, 14), 2, (2, 7)),
    (Corner.top_right, 1, (23, 34), 35, (2, 7)),
    (Corner.bottom_left, 18, (3, 14), 2, (12, 17)),
    (Corner.bottom_right, 18, (23, 34), 35, (12, 17)),
  )
  var frame = draw(Cloth.new(), none)
  draw_bracket(edit frame, corner, wood)
  for y, row in frame.text().lines() {
    for x, mark in row.char_list() {
      expect (mark == '━') == (y == edge_row and edge_columns.0 <= x <= edge_columns.1)
      expect (mark == '┃') == (x == flank_column and flank_rows.0 <= y <= flank_rows.1)
    }
  }
}

test "a pinned blue strip is still blue on a terminal with 16 colors" {
  runs = draw(cloth_of([across(:blue, "A1", 3), down(:red, "C1", 2)]), none).runs().join([])
  expect runs.filter(run => run.text.contains("b")).map(run => hue(run.style.background))
    == ["blue"]
}

test "with 16 colors, each strip keeps its dye, and the loom isn't red" (woven: Cloth) {
  for run in draw(woven, none).runs().join([]) {
    if run.style.background is :usual {
      // This is the frame or a label, where red means that a suitor objects.
      expect hue(run.style.color) != "red"
      continue
    }

    for dye in Dye.all {
      if not run.text.lower_ascii().contains(dye.name[..1]) { continue }
      expect hue(run.style.background) == dye.name
      expect code(run.style.color) != code(run.style.background)
    }
  }
}
