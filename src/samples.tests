// Short ways to write squares, strips and cloths in tests.
import ./cloth { Cloth, Dye, Piece, Square, Strip }

// Reads a square's name, such as "C4".
pub fn at(name: Str) -> Square { Square { row: name[1] - '1', column: name[0] - 'A' } }

pub fn across(dye: Dye, start: Str, length: Int) -> Strip {
  Strip { piece: Piece { dye, length }, start: at(start), direction: :across }
}

pub fn down(dye: Dye, start: Str, length: Int) -> Strip {
  Strip { piece: Piece { dye, length }, start: at(start), direction: :down }
}

pub fn cloth_of(strips: [Strip]) -> Cloth {
  var woven = Cloth.new()
  for strip in strips { woven.lay(strip) }
  woven
}
