import ./samples { across, at, cloth_of, down }

// The start of the first rows of a frame.
fn top_left(frame: Frame, columns: Size, rows: Size) -> List<Text> {
  var cropped = Frame.new((columns, rows))
  cropped.put_frame(0, 0, frame)
  cropped.text().lines().map(line => "{line.trim_end()}")
}

test "a newer strip is drawn over an older one, which looks pinned" {
  frame = draw(cloth_of([across(:red, "A2", 3), down(:blue, "B1", 3)]), none)
  expect top_left(frame, 15, 8) == [
    "    A   B   C",
    "  ╭────────────",
    "1 │ ·  ╭B─╮ ·",
    "  │    │  │",
    "2 │╭r┄┄│B │┄r┄╮",
    "  │╰┄┄┄│  │┄┄┄╯",
    "3 │ ·  │B │ ·",
    "  │    ╰──╯",
  ]
}

test "the cursor marks its square, and the strip that shows there" {
  frame = draw(cloth_of([across(:red, "A1", 2)]), at("B1"))
  expect top_left(frame, 11, 4)[2..] == ["1 │╔R═══R═╗", "  │╚════▲▲╝"]
}
