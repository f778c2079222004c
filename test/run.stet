// Plays the built program, PROGRAM, on a terminal of its own. This shows what a simulated clock
// can't: that hints in the largest box arrive in time, and that a long search really stops.
import exec
import net
import settings
import tasks
import extra/tui

const time_limit = 5s  // README.md promises this.
const out_of_time = "The search ran out of time"
const dead_end = "something has to come"

// Plays the program's output on `screen`, which is a terminal emulator, until that shows one of
// these texts, and returns it.
fn wait_for_any(terminal: net.Conn, edit screen: tui.Pane, texts: [Text]) -> Text {
  loop {
    shown = screen.frame(0).text()
    if texts.first_where(text => shown.contains(text)) is some(found) { return found }
    output = tasks.limit_waits(30s, () => terminal.next()) catch _ { none }
    _ = screen.push(output else panic("it didn't show {texts}, but {shown}"))
  }
}

fn wait_for(terminal: net.Conn, edit screen: tui.Pane, text: Str) {
  _ = wait_for_any(terminal, edit screen, [text])
}

// A search gets no work done while another puzzle is open, but its time goes on counting. So this
// one runs out of time however fast the machine is.
fn run_out_of_time(terminal: net.Conn, edit screen: tui.Pane) {
  terminal.add("hn".bytes)
  wait_for(terminal, edit screen, "1. Two Slices")
  _ = tasks.sleep(time_limit)
  terminal.add("p".bytes)
  wait_for(terminal, edit screen, out_of_time)
}

// Left to run, the search has to use all of its time and then stop, unless the machine is fast
// enough to reach the dead end first.
fn search_further(terminal: net.Conn, edit screen: tui.Pane) {
  start = Clock.monotonic()
  terminal.add("h".bytes)
  wait_for(terminal, edit screen, "Searching")
  verdict = wait_for_any(terminal, edit screen, [out_of_time, dead_end])
  taken = Clock.monotonic() - start
  if verdict == out_of_time and taken < time_limit { panic("it gave up after {taken}") }
  if taken > time_limit * 2 { panic("it searched for {taken}") }
}

fn main() {
  program = settings.program("PROGRAM") else panic("PROGRAM isn't set")
  options = exec.Start {
    input: :terminal,
    output: :terminal,
    rows: 24,
    columns: 80,
    input_permit: exec.any_input(),
  }

  :started(child) = exec.start(program, options) else panic("it didn't start")
  terminal = Exec.stream(child, :input) else panic("it has no terminal")
  var screen = tui.Pane.new(80, 24, 0)
  wait_for(terminal, edit screen, "A fits here.")
  terminal.add(" ".bytes)
  wait_for(terminal, edit screen, "B overlaps A.")

  // These three blocks in the last puzzle are a dead end, which has taken 15 to 70 s to find.
  terminal.add("pB4ds D N5d ".bytes)
  wait_for(terminal, edit screen, "12. Eighty-One")
  run_out_of_time(terminal, edit screen)
  search_further(terminal, edit screen)

  terminal.add("uuu".bytes)
  for name in "ABCDEFGHIJKLMN".chars {
    terminal.add("{name}h".bytes)
    wait_for(terminal, edit screen, "Hint: {name} goes")
    terminal.add("f ".bytes)
  }

  wait_for(terminal, edit screen, "The box is full!")
  terminal.add("q".bytes)

  // Read to the end, since it can't end while the terminal's buffer is full.
  while tasks.limit_waits(10s, () => terminal.next()) is not none {}
  if not exec.wait_for_end(child) is :exited(0) { panic("it didn't end cleanly") }
}
