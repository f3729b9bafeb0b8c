// Nights of game 7, from the warning to the morning's complaints.
import server/scenarios { HostProcess }
import ../moves { lift_next, lift_watched_strip, pass_night, sleep, sleep_anyway, take_in_hand }
import ../reader { Page }
import ./machine { first_launch, on_machine, press, screen }

with scenarios

// Lifts this many strips, which has to leave the loom bare.
fn lift_all(run: HostProcess, strips: Size) -> Page {
  expect screen(run).contains(" {strips} of 24 strips")
  for _ in 0..strips { _ = press(run, lift_next) }
  bare = screen(run)
  expect bare.contains(" 0 of 24 strips")
  bare
}

test "three suitors who complain are counted, and only the first two are quoted" {
  on_machine(() => {
    run = first_launch()
    _ = press(run, pass_night)
    _ = lift_all(run, 13)
    expect press(run, sleep).message() == "3 suitors will complain in the morning. Sleep anyway?"

    morning = press(run, "y")
    expect morning.missing([
      "You unpicked 13 strips in the night. 3 suitors complained.",
      "Antinous: “",
      "Eurymachus: “",
    ]) == []
    expect not morning.contains("Amphinomus:")
    expect morning.panel().contains("3 of 5")
    expect morning.panel().contains("Amphinomus blue in column G ● evening 1 morning 0")
  })
}

test "the last morning can bring more complaints than discovery needs" {
  on_machine(() => {
    run = first_launch()
    _ = press(run, lift_watched_strip + pass_night.repeat(3))
    expect lift_all(run, 18).panel().contains("2 of 5, +4 at dawn")
    expect press(run, sleep_anyway).missing([
      "6 of 5",
      "Discovered! 4 suitors complained, and now they all know.",
      "You held out for 4 days.",
    ]) == []
  })
}

test "Alt-Enter counts as Esc and then Enter, so it puts a strip back and sleeps" {
  alt_enter = "\x1b\r"
  on_machine(() => {
    run = first_launch()
    expect press(run, lift_next + take_in_hand).contains("[yellow 4]")
    expect press(run, alt_enter)
        .missing(["Morning of day 2", " 9 of 24", "You unpicked 1 strip in the night."])
      == []
  })
}
