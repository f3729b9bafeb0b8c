import ./samples { across, at, cloth_of }

fn watches_on(day: Int) -> List<Watch> {
  var rng = random.new(1)
  fresh = across(:green, "F2", 2)
  memorize(day, cloth_of([across(:red, "A1", 2), fresh]), [fresh], edit rng)
}

test "suitors arrive one after another, and stay" {
  expect [1, 2, 3, 4, 6, 7, 10, 11, 99].map(day => watches_on(day).size)
    == [2, 3, 3, 4, 4, 5, 5, 6, 6]
}

test "each memorizes his own kind of feature, near the day's work" {
  chosen = watches_on(11).map(watch => watch.feature)
  expect chosen[..2] == [:dye_in_line(:green, :row(1)), :outline(:top_right)]
  expect chosen[2] is :dye_in_line(:green, :column(5 | 6))
  expect chosen[3] == :dye_at(at("F2")) or chosen[3] == :dye_at(at("G2"))
  expect chosen[4] is :gaps_in_line(:row(1) | :column(5 | 6))
  expect chosen[5] == :dye_in_all(:green)
}
