import ./player { Player, screen_after }
import ./screen_reader { marks_on }
import ./space { Point }
import ./typing { escape }

// The keys that the list on the right of the screen puts before this plane's name, from the top.
fn keys_listed_for(screen: Str, plane: space.Plane) -> List<Text> {
  var listed = List<Text>()
  for line in screen.lines() {
    words = line.pad_end(80)
      .char_list()[54..]
      .map(char => "{char}")
      .join("")
      .words()
      .map(word => "{word}")
    if words.find("{plane.name}") is some(at) { listed.push(words[at - 1]) }
  }

  listed
}

test "both lists of keys show a character for every turn, and typing it makes that turn" {
  screen = screen_after(each("p", "p?"))
  plane = each(space.Plane.all)
  listed = keys_listed_for(screen, plane)
  expect listed.size == 2 and not screen.contains("Shift")
  for index, typed in listed {
    var player = Player()
    _ = player.press("p")
    turned = player.game().board.blocks[0].turned(space.Turn { plane, is_backward: index == 1 })
    _ = player.press(typed)
    expect player.game().board.blocks[0].shape() == turned.shape()
  }
}

test "the keys are listed beside the box, unless the box needs the room" {
  expect screen_after("").contains("3 xw")
  var player = Player((60, 24))
  screen = player.press("p")
  expect screen.contains("w=3") and not screen.contains("3 xw")
  expect player.press("?").contains("3 xw")
}

test "the largest box, the list of keys and the help page all fit at 80 by 24" {
  (box_page, help_page) = (screen_after("p"), screen_after("p?"))
  expect marks_on(box_page, Point(3, 3, 3, 3)).all((_, mark) => mark is 'A' | '·')
  for listed in [
    "Tab   pick a block",
    "A B…  pick by letter",
    "← →   slide along x",
    "↑ ↓   slide along y",
    "a d   slide along z",
    "w s   slide along w",
    "1 xy   2 xz   3 xw",
    "4 yz   5 yw   6 zw",
    "! xy   @ xz   # xw",
    "$ yz   % yw   ^ zw",
    "Space set down or lift",
    "u     take one back",
    "r     start again",
    "h f   hint, follow it",
    "n p   other puzzles",
    "?     help",
    "q     quit",
  ] {
    expect box_page.contains(listed) and help_page.contains(listed)
  }

  // These are the start and the end of the explanation, and the button below it.
  for words in [
    "Fill the box with the blocks.",
    "has to come out.",
    "A hint prefers the place where the block is.",
    "Only the newest hint counts.",
    "Back to the box",
  ] {
    expect help_page.contains(words)
  }
}

test "at 80 by 24, the help page has every word that a player needs" {
  left_side = screen_after("?")
    .lines()[1..20]
    .map(line => line.char_list()[1..54].map(char => "{char}").join(""))
  expect left_side.join(" ").words().map(word => "{word}").join(" ")
    == """
      Fill the box with the blocks. The box has four dimensions, so it's drawn as flat slices: x and y
      run within a slice, z runs across the grid and w runs down it. Cells in the same spot of two
      neighboring slices touch. The block in your hand is an outline. × marks a cell that's taken, and
      ! one that's outside the box. A turn in xz swaps the block's reach along x with its reach along
      z, and likewise for the other planes. ! @ # $ % ^ turn it back, and so do three more presses. A
      hint marks a place for one block with ◆, or says that something has to come out. A hint prefers
      the place where the block is. Only the newest hint counts.
      """.replace("\n", " ")
}

test "the help page keeps keys from the game until it's closed" {
  var player = Player()
  expect player.press("?dnr").contains("Fill the box with the blocks.")
  expect player.press(each("?", " ", "\r")).contains("A fits here.")
  expect player.state == Player().state
}

test "Esc closes the help page" {
  var player = Player()
  before = player.press("d")
  expect player.press("?").contains("Back to the box") and player.press(escape) == before
}
