// The state of the interface, and what the player can do to it.
import random
import ./cloth { Cloth }
import ./weaving

pub data App { woven: Cloth }

pub fn App.new(seed: Int) -> App {
  var woven = Cloth.new(), rng = random.new(seed)
  weaving.weave(edit woven, 10, edit rng)
  App { woven }
}
