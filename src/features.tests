import ./samples { across, at, cloth_of, down }

//    A B C D
// 1  . B . .
// 2  R B R R
// 3  . B . .
fn sample() -> Cloth { cloth_of([across(:red, "A2", 4), down(:blue, "B1", 3)]) }

fn shape(picture: Str) -> Reading {
  :shape(picture.replace(" ", "").bytes.map(mark => mark == '#'))
}

test "only what shows is counted" {
  expect Feature.dye_in_line(:red, :row(1)).read(sample()) == :count(3)
  expect Feature.dye_in_line(:red, :column(1)).read(sample()) == :count(0)
  expect Feature.dye_in_line(:blue, :column(1)).read(sample()) == :count(3)
  expect Feature.gaps_in_line(:row(1)).read(sample()) == :count(4)
  expect Feature.gaps_in_line(:column(0)).read(sample()) == :count(7)
  expect Feature.dye_in_all(:red).read(sample()) == :count(3)
  expect Feature.dye_at(at("B2")).read(sample()) == :color(:blue)
  expect Feature.dye_at(at("A1")).read(sample()) == :color(none)
}

test "each corner has its own outline" {
  woven = cloth_of(sample().strips + [down(:red, "H1", 2), across(:red, "C8", 4)])
  expect Corner.all.map(corner => Feature.outline(corner).read(woven))
    == [shape(".#. ### .#."), shape("..# ..# ..."), shape("... ... ..#"), shape("... ... #..")]
}

test "a corner is the nearest one to each of its squares" {
  corner = each(Corner.all)
  expect corner.squares().all(square => Corner.nearest(square) == corner)
}

test "a complaint has the evening and morning values" {
  morning = cloth_of([across(:red, "A2", 4)])
  expect Feature.dye_in_line(:red, :row(1)).complaint(sample(), morning)
    == Complaint { evening: :count(3), morning: :count(4) }
}

test "a suitor is fooled by a different cloth with the same feature" {
  moved = cloth_of([across(:red, "F2", 3)])
  expect Feature.dye_in_line(:red, :row(1)).complaint(sample(), moved) is none
  recolored = cloth_of([down(:green, "B1", 3), across(:yellow, "A2", 3)])
  expect Feature.outline(:top_left).complaint(sample(), recolored) is none
}

// Paints the strips on a grid, oldest first, and reads the feature off that.
fn read_from_picture(feature: Feature, woven: Cloth) -> Reading {
  var grid: List<Dye?> = List.filled(64, none)
  for strip in woven.strips {
    stride = if strip.direction is :across { 1 } else { 8 }
    first = strip.start.row * 8 + strip.start.column
    for along in 0..strip.piece.length { grid[first + along * stride] = strip.piece.dye }
  }

  match feature {
    :dye_in_line(dye, line) => :count(cells(line).count(cell => grid[cell] == dye))
    :gaps_in_line(line) => :count(cells(line).count(cell => grid[cell] is none))
    :dye_at(square) => :color(grid[square.row * 8 + square.column])
    :dye_in_all(dye) => :count(grid.count(cell => cell == dye))
    :outline(corner) => {
      first = [0, 5, 40, 45][Int(corner)]
      :shape(List.filled_by(9, i => grid[first + i / 3 * 8 + i % 3] is not none))
    }
  }
}

fn cells(line: Line) -> List<Int> {
  List.filled_by(8, i => match line {
    :row(row) => row * 8 + i
    :column(column) => i * 8 + column
  })
}

test "a feature reads as it does on a painted grid" (feature: Feature, woven: Cloth) {
  expect feature.read(woven) == read_from_picture(feature, woven)
}
