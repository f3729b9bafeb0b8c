import ./samples { across, cloth_of, down }

// The start of the first rows of a frame.
fn top_left(frame: Frame, columns: Size, rows: Size) -> List<Text> {
  var cropped = Frame.new((columns, rows))
  cropped.put_frame(0, 0, frame)
  cropped.text().lines().map(line => "{line.trim_end()}")
}

test "a newer strip is drawn over an older one" {
  frame = draw(cloth_of([across(:red, "A2", 3), down(:blue, "B1", 3)]))
  expect top_left(frame, 15, 8) == [
    "    A   B   C",
    "  ╭────────────",
    "1 │ ·  ╭B─╮ ·",
    "  │    │  │",
    "2 │╭R──│B │─R─╮",
    "  │╰───│  │───╯",
    "3 │ ·  │B │ ·",
    "  │    ╰──╯",
  ]
}
