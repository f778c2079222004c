// The keys that tests type. They're written out here, and not taken from the code that's tested.
import ./puzzles { letter }

pub const up = "\x1b[A"
pub const down = "\x1b[B"
pub const right = "\x1b[C"
pub const left = "\x1b[D"
pub const escape = "\x1b"
pub const ctrl_c = "\x03"

pub const first_solution = " {right} d "

// These set three blocks down in the largest box, and the search then takes well over its time
// limit. From a new game, p opens that box.
pub const hard_moves = "B4ds D N5d "
pub const hard_position = "p{hard_moves}"

// The arrows, Shift-Tab, Page Down, Alt-q, Alt-y, a paste, and every ASCII key except Ctrl-C.
pub fn every_key() -> List<Text> {
  var all: List<Text> = [up, down, left, right, "\x1b[Z", "\x1b[6~", "\x1bq", "\x1by"]
  all.push("\x1b[200~qy\x1b[201~")
  for code in 0..128 {
    if code != 3 { all.push("{Char(u8(code))}") }
  }

  all
}

// Generated numbers, each of which picks a key from a list.
pub type Choices = List<u8> where it.size <= 40

pub type Move =
  | slide(u8)
  | turn(u8)
  | pick(u8)
  | space
  | enter
  | take_back
  | ask
  | follow
  | visit_another

pub type Moves = List<Move> where it.size <= 16

pub fn Move.typed(self) -> Text {
  match self {
    :slide(choice) => [left, right, up, down, "a", "d", "w", "s"][choice % 8]
    :turn(choice) => "{"123456!@#$%^".char_list()[choice % 12]}"
    :pick(choice) => "{letter(choice % 14)}"
    :space => " "
    :enter => "\r"
    :take_back => "u"
    :ask => "h"
    :follow => "f"
    :visit_another => "np"
  }
}
