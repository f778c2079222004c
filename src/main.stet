// pack4d
//
// Runs the game on the terminal until the player quits.
import cli
import io
import screen_io { ScreenIo }
import terminal
import extra/term_ui as ui
import ./autosave { Outbox, Saves }
import ./store { Opened }
import ./view
import ./view_state { ViewState }

// Turn and slide four-dimensional blocks into a box.
data Options is cli.Cli {}

// How long the program has to finish after a signal such as SIGTERM.
const time_to_stop = 5s

// Opens the saved game, and runs the view until it ends.
fn play() -> ui.Ending {
  Opened { store: kept_in, app, notice } = store.open()
  var state = ViewState(app, notice)

  // The mouse isn't used, so it's left to the terminal for selecting text.
  options = ui.Options { uses_mouse: false, redraw_on: autosave.finished }
  with Saves = Outbox(state.app.position(), kept_in.can_save()) {
    ending = autosave.during(
      kept_in,
      () => ui.run(
        edit state,
        options,
        (edit draft, edit provider) => with ui.View = edit provider { view.show(edit draft) },
      ),
    )

    autosave.save_last(kept_in, state.app.position())
    ending
  }
}

// Takes over the terminal, plays, and then puts the terminal back. The saved game is used only in
// between, so a run with no terminal leaves it alone, and a second Ctrl-C can't stop the last save.
fn run_on_screen() -> ui.Ending {
  (ending, received) =
    terminal.full_screen(time_to_stop, screen => with ScreenIo = screen.io() { play() })

  // If a signal stopped the program, it exits by that signal once main has returned.
  if received is some(signal) { Signals.exit_with_signal(signal) }
  ending
}

pub fn main() -> u8 {
  _ = cli.read<Options>("pack4d") catch e { return cli.report(e) }
  ending = run_on_screen() catch e { return io.report(1, "pack4d: can't use the terminal: {e}") }

  match ending {
    :quit => 0
    :interrupted => 130  // as a shell reports Ctrl-C
  }
}
