import ./following { set_down_by_hint }
import ./puzzles
import ./space { Turn }

// Every puzzle has a plan and a block set down, and another block has been turned.
fn well_played() -> App {
  var app = App.new()
  for _ in puzzles.all {
    app.open_next(is_backward: false, now: 0s)
    set_down_by_hint(edit app.game())
    app.game().turn(Turn { plane: :xw })
  }

  app
}

test "a game is read back as it was written, and is far from the limit on size" {
  set_time_limit(120s)
  position = well_played().position()
  saved = encode(position)
  expect decode(saved)?.position() == position and saved.size < 30_000
}

test "a game that's cut short, added to or changed in one byte is damaged" (at: u16, flip: u8) {
  var saved = encode(App.new().position())
  index = at % saved.size
  expect decode(saved[..index]) is none and decode(saved[..saved.size - 1]) is none
  expect decode(saved + [flip]) is none
  saved[index] ^= max(flip, 1)
  expect decode(saved) is none
}

fn with_checksum(body: Str) -> List<u8> { concat([checksum(body), "\n", body]) }

test "the right checksum doesn't make nonsense into a game" {
  sound = json.encode(App.new().position())
  expect decode(with_checksum(sound)) is not none
  nonsense = each(
    "",
    "[".repeat(100_000),
    `{"current":0,"games":[]}`,
    sound.replace(`"current":0`, `"current":-1`),
    sound.replace(`"current":0`, `"current":0,"score":1`),
    sound.replace(`"blocks":[`, `"blocks":[{"cells":[]},`),
    sound.replace(`"x":1`, `"x":9223372036854775807`),
    sound.replace(`"x":1`, `"x":-9223372036854775808`),
  )
  expect decode(with_checksum(nonsense)) is none
}
