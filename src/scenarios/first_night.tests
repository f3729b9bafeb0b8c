// README.md's "A first night", step by step.
import server/scenarios { becomes_true }
import ../moves { lay, lift, sleep, tab, take_in_hand, turn, weave }
import ./machine { first_launch, on_machine, press, quit, screen }

with scenarios

test "the first night goes as README.md shows it" {
  on_machine(() => {
    run = first_launch("--seed 7 --no-save")
    expect screen(run).missing([
      "10 of 24 strips, +3 tomorrow",
      "Antinous red in row 4",
      "Eurymachus top right outline",
    ]) == []
    expect press(run, tab.repeat(3)).missing(["At D8 red 2 D8-E8 over blue 5 B8-F8"]) == []

    unnoticed = press(run, lift)
    expect unnoticed.contains("Basket  red 2") and unnoticed.panel().count("✓") == 2
    expect press(run, tab.repeat(2)).missing(["At G3 red 4 G3-G6"]) == []

    noticed = press(run, lift).panel()
    expect noticed.contains("evening 1 now 0 ✗ will see") and noticed.count("✗") == 2
    expect noticed.contains("0 of 5, +2 at dawn")
    expect press(run, take_in_hand + tab).contains("[red 2]")

    disguised = press(run, turn + lay)
    expect disguised.missing(["At G3 red 2 G3-G4", "Relays left 2"]) == []
    expect disguised.panel().count("✓") == 2
    expect press(run, sleep).contains("You unpicked 1 strip in the night. Nobody suspects a thing.")

    _ = press(run, weave)
    expect becomes_true(2s, () => screen(run).title() == "Night 2 Score 1")
    expect screen(run).missing(["12 of 24 strips", "Amphinomus has joined the suitors."]) == []
    quit(run)
  })
}
