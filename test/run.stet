// Plays the built program, PROGRAM, on a terminal of its own. This shows what a simulated clock
// can't: that hints in the largest box arrive in time, and that a long search really stops, even in
// a later sitting.
import exec
import net
import settings
import tasks
import extra/tui

const time_limit = 5s  // README.md promises this.
const out_of_time = "The search ran out of time"

// Plays the program's output on `screen`, which is a terminal emulator, until that shows this text.
fn wait_for(terminal: net.Conn, edit screen: tui.Pane, text: Str) {
  loop {
    shown = screen.frame(0).text()
    if shown.contains(text) { return }
    output = tasks.limit_waits(30s, () => terminal.next()) catch _ { none }
    _ = screen.push(output else panic("it didn't show {text}, but {shown}"))
  }
}

// Presses h, and at once spends this long in another puzzle, if at all. The search has to use all
// of its time with its own puzzle open, and then stop.
fn run_out_of_time(terminal: net.Conn, edit screen: tui.Pane, time_away: Duration) {
  start = Clock.monotonic()
  if time_away > 0s {
    terminal.add("hn".bytes)
    wait_for(terminal, edit screen, "1. Two Slices")
    _ = tasks.sleep(time_away)
    terminal.add("p".bytes)
  } else {
    terminal.add("h".bytes)
  }

  wait_for(terminal, edit screen, "Searching")
  wait_for(terminal, edit screen, out_of_time)
  taken = Clock.monotonic() - start - time_away
  if taken < time_limit { panic("it gave up after {taken}") }
  if taken > time_limit * 2 { panic("it searched for {taken}") }
}

// Lifts I, which then hovers where no search can settle whether it may stay. The hint has to try
// for all of its time, and then show another place and admit why.
fn fall_back(terminal: net.Conn, edit screen: tui.Pane) {
  start = Clock.monotonic()
  terminal.add("uh".bytes)
  wait_for(terminal, edit screen, "Hint: I goes")
  taken = Clock.monotonic() - start
  if taken < time_limit or taken > time_limit * 2 { panic("it answered after {taken}") }
  wait_for(terminal, edit screen, "Time ran out on whether it can stay. Press h to search further.")
}

// Starts the program, with its game kept in this script's own folder, and plays until it has quit.
fn sit<E>(play: fn(net.Conn, edit tui.Pane) fails E) {
  program = settings.program("PROGRAM") else panic("PROGRAM isn't set")

  // The path has to be absolute, and `stet test` sets this to the script's folder.
  here = settings.text("TMPDIR") else panic("TMPDIR isn't set")
  options = exec.Start {
    input: :terminal,
    output: :terminal,
    rows: 24,
    columns: 80,
    settings: [exec.EnvVar { name: "XDG_STATE_HOME", value: "{here}/state" }],
    input_permit: exec.any_input(),
  }

  :started(child) = exec.start(program, options) else panic("it didn't start")
  terminal = Exec.stream(child, :input) else panic("it has no terminal")
  var screen = tui.Pane.new(80, 24, 0)
  play(terminal, edit screen)

  // Read to the end, since it can't end while the terminal's buffer is full.
  while tasks.limit_waits(10s, () => terminal.next()) is not none {}
  if not exec.wait_for_end(child) is :exited(0) { panic("it didn't end cleanly") }
}

fn search_in_vain(terminal: net.Conn, edit screen: tui.Pane) {
  wait_for(terminal, edit screen, "A fits here.")
  terminal.add(" ".bytes)
  wait_for(terminal, edit screen, "B overlaps A.")

  // With these two blocks in the last puzzle, the search has had no answer after 15 minutes. So
  // even a far faster machine won't finish it in the ten seconds that it gets here.
  terminal.add("pL4d I2sd ".bytes)
  wait_for(terminal, edit screen, "12. Eighty-One")
  run_out_of_time(terminal, edit screen, time_away: 6s)
  run_out_of_time(terminal, edit screen, time_away: 0s)
  terminal.add("q".bytes)
}

fn search_afresh_and_fill_the_box(terminal: net.Conn, edit screen: tui.Pane) {
  // This advice is shown only if nothing is said of a search.
  wait_for(terminal, edit screen, "Three cells every way.")
  run_out_of_time(terminal, edit screen, time_away: 0s)
  fall_back(terminal, edit screen)

  terminal.add("u".bytes)
  for name in "ABCDEFGHIJKLMN".chars {
    terminal.add("{name}h".bytes)
    wait_for(terminal, edit screen, "Hint: {name} goes")
    terminal.add("f ".bytes)
  }

  wait_for(terminal, edit screen, "The box is full!")

  // A second copy can't save, so its q asks first.
  sit(quit_second_copy)
  terminal.add("q".bytes)
}

fn quit_second_copy(terminal: net.Conn, edit screen: tui.Pane) {
  wait_for(terminal, edit screen, "Not saved")
  terminal.add("q".bytes)
  wait_for(terminal, edit screen, "Quit and lose your progress?")
  terminal.add("y".bytes)
}

fn main() {
  sit(search_in_vain)
  sit(search_afresh_and_fill_the_box)
  sit((terminal, edit screen) => {
    wait_for(terminal, edit screen, "The box is full!")
    terminal.add("q".bytes)
  })
}
