// What the screen shows.
import extra/term_ui as ui
import extra/tui { Run, Style }
import ./app { App }
import ./autosave { Saves }
import ./game { Game }
import ./help
import ./hint_text
import ./keys
import ./puzzles { letter }
import ./quitting
import ./restarting
import ./slices
import ./space { Axis }
import ./styles { bad, good, line_style, muted, ready, solid_style, strong, warning }
import ./view_state { ViewState }

// With any fewer, the largest box needs the legend's room.
const wide_columns = 72

// The search runs between keys, this many options at a time, which takes about 10 ms.
pub const effort_per_frame = 400_000

const damage = "The saved game was damaged, and has been set aside."

const other_copy = "Another copy was running when this one started, so this one can't save. Quit, "
  + "and use that one. If you left it with Ctrl-Z, fg brings it back."

// This runs again after every key or timer, so it changes the state only inside a handler.
pub fn show(edit state: ViewState, effort: Size = effort_per_frame) {
  claim never uses ui.quit except [quitting.request, quitting.dialog]
  claim never uses Game.restart except [restarting.request, restarting.dialog]

  keys.handle(edit state)
  if state.app.game().is_thinking() and ui.every("think", 1ms) {
    state.app.think(effort, ui.elapsed())
  }

  ui.column(padding: (1, 0), () => {
    heading(state.app)
    box_and_legend(state.app.game())
    tray(state.app.game())
    ui.styled_text([status(state.app)], wraps: false)

    // The height is fixed, so that the box doesn't jump when the words change.
    ui.column(height: :fixed(2), () => message(state))
  })

  if state.shows_help { help.dialog(edit state) }
  match state.question {
    some(:restart) => restarting.dialog(edit state.question, edit state.app.game())
    some(:quit) => quitting.dialog(edit state.question)
    none => {}
  }

  // This comes after every handler, and does nothing unless one has changed the position.
  Saves.offer(state.app.position())
}

fn box_and_legend(game: Game) {
  ui.with_size((columns, _) => ui.row(height: :fill, gap: 1, () => {
    ui.canvas((edit frame) => slices.draw(edit frame, game.board, game.selected, game.suggestion()))
    if columns >= wide_columns {
      ui.column(width: :fixed(help.legend_columns), () => {
        ui.spacer()
        help.legend()
        ui.spacer()
      })
    }
  }))
}

fn heading(app: App) {
  size = app.game().board.size
  ui.with_size(height: :fixed(1), (columns, _) => ui.row(gap: 2, () => {
    ui.label("{app.current + 1}. {app.puzzle().title}", style: strong)
    ui.label("{size.x}×{size.y}×{size.z}×{size.w}", style: muted)
    if Saves.has_failed() { ui.label("Not saved", style: bad) }
    ui.spacer()
    if columns >= wide_columns { puzzle_dots(app) } else { ui.label("? help", style: muted) }
  }))
}

// One dot for each puzzle, which is filled in once that's solved.
fn puzzle_dots(app: App) {
  var dots = List<Run>()
  for index, is_solved in app.solved_flags() {
    style = if is_solved { good } else { Style { dim: index != app.current } }
    text = if index == app.current { "◉ " } else if is_solved { "● " } else { "○ " }
    dots.push(Run { text, style })
  }

  ui.styled_text(dots, wraps: false)
}

// Lists the blocks. The placed ones are solid, and the selected one is in brackets.
fn tray(game: Game) {
  var runs: List<Run> = [Run { text: "Blocks ", style: muted }]
  for index in 0..game.board.blocks.size {
    is_placed = game.board.is_placed(index)
    runs.push(Run {
      text: if index == game.selected { "[{letter(index)}]" } else { " {letter(index)} " },
      style: if is_placed { solid_style(index) } else { line_style(index) },
    })
  }

  ui.styled_text(runs, wraps: false)
}

fn status(app: App) -> Run {
  game = app.game()
  board = game.board
  name = letter(game.selected)
  if board.is_full() and app.solved_flags().all(is_solved => is_solved) {
    return Run { text: "The box is full, and every puzzle is solved. Well packed!", style: good }
  }

  if board.is_full() {
    return Run { text: "The box is full! Press n for the next puzzle.", style: good }
  }

  if board.is_placed(game.selected) { return Run { text: "{name} is set down. Space lifts it." } }
  held = board.blocks[game.selected]
  match board.refusal(game.selected) {
    none => Run { text: "{name} fits here. Space sets it down.", style: ready }
    some(:sticks_out) => {
      axes = Axis.all.filter(axis => held.extent().along(axis) > board.size.along(axis))
      names = axes.map(axis => "{axis.name}").join(" and ")
      Run { text: "{name} sticks out of the box along {names}. Keep turning it.", style: bad }
    }
    some(:overlaps) => {
      others = board.placed.filter(other => held.overlaps(board.blocks[other])).sorted()
      names = others.map(other => "{letter(other)}").join(", ")
      Run { text: "{name} overlaps {names}.", style: warning }
    }
  }
}

// There's room for one message below the status, so the most pressing comes first.
fn message(state: ViewState) {
  game = state.app.game()
  if state.notice == :was_set_aside { return ui.text(damage, style: bad) }
  if hint_text.describe(game) is some(words) { return ui.styled_text([words]) }
  if state.notice == :second_copy { return ui.text(other_copy, style: bad) }
  if not game.board.is_full() { ui.text(state.app.puzzle().advice) }
}
