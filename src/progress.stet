// What's kept from one sitting to the next, and its bytes.
import bytes { Bytes }
import crc
import ./book { Book }
import ./game { Game }

// The game and the book of those before it are saved as one, so no stop can come between them.
pub data Progress { game: Game, earlier: Book }

Progress is Bytes { is_saved = true }

const checksum_size = 4

// A checksum comes first, since a damaged byte could otherwise read as another game or score.
pub fn Progress.encode(self) -> List<u8> {
  claim decode(result) == self

  body = bytes.encode(self)
  var contents = List<u8>()
  contents.put_be32(crc.crc32(0, body))
  contents.extend(body)
  contents
}

// Returns none if the bytes are damaged, or hold a game that breaks a claim of its type.
pub fn decode(contents: [u8]) -> Progress? {
  checksum = try contents.be32(0)
  body = contents[checksum_size..]
  if crc.crc32(0, body) != checksum { return none }
  bytes.try_decode<Progress>(body)
}
