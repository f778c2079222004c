// The list of keys beside the box, and the page that explains the game.
import extra/term_ui as ui
import extra/tui { Run }
import ./keys { slide_label, turn_key }
import ./quitting
import ./space { Axis, Plane }
import ./styles { muted, strong }
import ./view_state { ViewState }

pub const legend_columns = 22

const explanation = "Fill the box with the blocks. The box has four dimensions, so it's drawn as "
  + "flat slices: x and y run within a slice, z runs across the grid and w runs down it. Cells in "
  + "the same spot of two neighboring slices touch.\n\n"
  + "The block in your hand is an outline. × marks a cell that's taken, and ! one that's outside "
  + "the box.\n\n"
  + "A turn in xz swaps the block's reach along x with its reach along z, and likewise for the "
  + "other planes. ! @ # $ % ^ turn it back, and so do three more presses.\n\n"
  + "A hint marks a place for one block with ◆, or says that something has to come out.\n"
  + "A hint prefers the place where the block is.\n"
  + "Only the newest hint counts."

fn entry(keys: Str, meaning: Str) -> List<Run> {
  [Run { text: keys, style: strong }, Run { text: " {meaning}", style: muted }]
}

fn line(keys: Str, meaning: Str) {
  ui.styled_text(entry(keys.pad_end(5), meaning), wraps: false)
}

fn slide_line(axis: Axis) {
  (back, forward) = (slide_label(axis, is_backward: true), slide_label(axis, is_backward: false))
  line("{back} {forward}", "slide along {axis.name}")
}

// Shows each plane beside the key that turns in it.
fn turn_lines(is_backward: Bool) {
  for planes in Plane.all.chunks(3) {
    entries = planes.flat_map(plane => entry("{turn_key(plane, is_backward)}", "{plane.name}   "))
    ui.styled_text([Run { text: " " }] + entries, wraps: false)
  }
}

pub fn legend() {
  line("Tab", "pick a block")
  line("A B…", "pick by letter")
  for axis in Axis.all { slide_line(axis) }
  line("1…6", "turn")
  turn_lines(is_backward: false)
  line("!…^", "turn back")
  turn_lines(is_backward: true)
  line("Space", "set down or lift")
  line("u", "take one back")
  line("r", "start again")
  line("h f", "hint, follow it")
  line("n p", "other puzzles")
  line("?", "help")
  line("q", "quit")
}

pub fn dialog(edit state: ViewState) {
  ui.dialog("help", "Packing in Four Dimensions", width: :fill, height: :fill, gap: 1, () => {
    ui.row(gap: 2, padding: (1, 0), () => {
      ui.text(explanation, width: :fill)
      ui.column(width: :fixed(legend_columns), legend)
    })

    if ui.button("close", "Back to the box") { state.shows_help = false }
    if ui.is_pressed(:escape) { state.shows_help = false }
    if ui.is_pressed(:char('?')) { state.shows_help = false }
    if ui.is_pressed(:char('q')) { quitting.request(edit state) }
  })
}
