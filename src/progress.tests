import codec
import ./book { Entry }
import ./samples { at }

// Night 2 of game 7, with a complaint made, two moves to undo and a game in the book.
fn sample() -> Progress {
  var state = Game.new(7)
  state.lift(at("G3"))
  state.sleep()
  state.weave()
  state.lift(state.night.evening.strips[11].start)
  state.relay(0, at("A1"), :down)
  Progress { game: state, earlier: Book { entries: [Entry { seed: 9, score: 5, how: :finished }] } }
}

test "progress reads back as it was written" { expect decode(sample().encode()) == sample() }

test "bytes that are cut short, added to or changed are refused" {
  contents = sample().encode()
  expect decode(contents + [u8(0)]) is none
  for place in 0..contents.size {
    expect decode(contents[..place]) is none
    var changed = copy contents
    changed[place] ^= 1
    expect decode(changed) is none
  }
}

// These bytes were recorded from the first version that saved, and hold later ones to it.
const first_version: List<Text> = [
  "2b1843e5824e95eaa086e644fb4cbf79b2c578e8e9eca202879744acc2e6e5c028c0c1755903c074f5c1a7eec0c4a1",
  "c0e2726083f88997f767fc83884936d4c3de036081a1d4aa0340060718f46182fa41c5b5c0f66104c0ac8482df2775",
  "59040182fa41c5b5c0367705c0ac8482df277559070282fa41c5b5c0367705c0437482df277559010782fa41c5b5c0",
  "28c002c0437482df277559030782fa41c5b5c028c004c0ac8482df277559060282fa41c5b5c0a1ed02c0ac8482df27",
  "7559010582fa41c5b5c0367702c0ac8482df277559000482fa41c5b5c0367704c0ac8482df277559050282fa41c5b5",
  "c0f66104c0437482df277559000482fa41c5b5c028c005c0437482df277559010581a1d4aa0340060718f46182fa41",
  "c5b5c0f66104c0ac8482df277559040182fa41c5b5c0367705c0ac8482df277559070282fa41c5b5c0367705c04374",
  "82df277559010782fa41c5b5c028c002c0437482df277559030782fa41c5b5c028c004c0ac8482df277559060282fa",
  "41c5b5c0a1ed02c0ac8482df277559010582fa41c5b5c0367702c0ac8482df277559000482fa41c5b5c0367704c0ac",
  "8482df277559050282fa41c5b5c0f66104c0437482df277559000482fa41c5b5c028c005c0437482df277559010560",
  "01c0bf790781abeda103ba424eade9ec05c042db09",
]

test "what the first version kept still opens" {
  contents = codec.from_hex(first_version.join("")) else panic("it isn't hex")
  expect decode(contents) == Progress { game: Game.new(7), earlier: sample().earlier }
}
