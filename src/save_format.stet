// The bytes of a saved game: a checksum on the first line, and then the position as JSON.
import crc
import json
import ./app { App, Position }

// The largest game takes under 30 KB, so a file that's longer than this is damaged.
pub const max_bytes = 1 << 20

pub fn encode(position: Position) -> List<u8> {
  body = "{json.encode(position)}\n"
  concat([checksum(body), "\n", body])
}

// Returns none if the bytes are damaged, or hold a position that no play leads to.
pub fn decode(saved: [u8]) -> App? {
  (first_line, some(body)) = saved.cut('\n') else return none
  if first_line != checksum(body).bytes { return none }
  position = json.decode_saved<Position>(body) catch _ { return none }
  App.restored(position)
}

// Without this, one changed digit could make another position that looks sound.
fn checksum(body: [u8]) -> Text { crc.crc32(0, body).hex(8) }
