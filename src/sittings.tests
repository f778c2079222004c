// These tests play one sitting after another with the real main, on a simulated machine.
import server/scenarios {
  HostProcess, becomes_true, read_file_bytes, set_disk_fault, start_command, wait, write_file,
}
import sim
import extra/tui
import ./app { App, Position }
import ./main
import ./mirror { mirrored }
import ./puzzles
import ./save_format
import ./screen_reader { cells_marked, words_on }
import ./space { Point }
import ./typing { ctrl_c, escape, first_solution, hard_moves, right }

const game_path = "/state/pack4d/game"
const not_saved = "Not saved"
const question = "Quit and lose your progress?"
const damage = "The saved game was damaged, and has been set aside."

const another_copy = "Another copy was running when this one started, so this one can't save. "
  + "Quit, and use that one. If you left it with Ctrl-Z, fg brings it back."

fn on_new_machine(scene: fn()) {
  scenarios.run(main.main, autostart: false, settings: ["XDG_STATE_HOME=/state"], scene)
}

// One run of the program.
type Sitting { process: HostProcess }

// `settings` are environment variables, written as in a shell.
fn Sitting.new(settings: Str = "") -> Sitting {
  Sitting { process: start_command(settings, has_terminal: true) }
}

fn Sitting.frame(self) -> tui.Frame {
  var pane = tui.Pane.new(80, 24, 0)
  _ = pane.push(@process.terminal_output().bytes)
  pane.frame(0)
}

fn Sitting.screen(self) -> Text { @frame().text() }

fn sit_down(settings: Str = "") -> Sitting {
  sitting = Sitting(settings)
  expect becomes_true(1s, () => sitting.screen().contains("Blocks"))
  sitting
}

// Types these keys, and returns the screen a moment later.
fn Sitting.press(self, typed: Str) -> Text {
  @process.type_text(typed)
  wait(100ms)
  @screen()
}

fn Sitting.end_with(self, typed: Str) -> Int? {
  @process.type_text(typed)
  @process.wait_for_exit(1s)
}

fn saved_bytes() -> List<u8> { read_file_bytes(game_path) else panic("nothing is saved") }

fn saved_game() -> App { save_format.decode(saved_bytes()) else panic("it's damaged") }

const readme: [u8] = embed "../README.md"

test "the first puzzle goes as README.md shows" with scenarios {
  on_new_machine(() => {
    sitting = sit_down()
    picture = sitting.press(" ").lines().map(line => line.trim_end()).join("\n")
    expect readme.contains("```\n{picture}\n```")
    won = "The box is full! Press n for the next puzzle."
    expect sitting.press("{right} d ").contains(won) and readme.contains(won)
  })
}

test "however the program ends, the game comes back" with scenarios {
  on_new_machine(() => {
    first = sit_down()
    ending = each("kill", "power cut", "Ctrl-C", "SIGTERM", "hangup")
    is_sudden = ending is "kill" | "power cut"

    // With this, the first change is still being saved when the last is shown.
    if not is_sudden { set_disk_fault(:slow(200ms)) }
    _ = first.press("p")
    first.process.type_text(hard_moves)
    expect becomes_true(1s, () => first.screen().contains("│ N "))
    before = first.screen()
    if is_sudden { wait(1s) }
    match ending {
      "kill" => first.process.signal(:kill)
      "power cut" => scenarios.power_loss()
      "Ctrl-C" => first.process.type_text(ctrl_c)
      "SIGTERM" => first.process.signal(:term)
      else => first.process.signal(:hup)
    }

    code = first.process.wait_for_exit(2s)
    expect code is not none and (code == 130) == (ending == "Ctrl-C")
    set_disk_fault(:ok)
    second = sit_down()
    expect second.screen() == before and not before.contains(not_saved)
    for name in ["N", "D", "B"] { expect second.press("u").contains("{name} fits here.") }
  })
}

test "a change that's typed along with Ctrl-C is saved" with scenarios {
  on_new_machine(() => {
    expect sit_down().end_with(" {ctrl_c}") == 130
    expect saved_game().game().board.placed == [0]
  })
}

test "a plan is saved as soon as it's found" with scenarios {
  on_new_machine(() => {
    expect sit_down().press("h").contains("Hint: A goes")
    expect saved_game().position().games[0].latest_plan is not none
  })
}

test "keys don't wait for a disk that has hung" with scenarios {
  on_new_machine(() => {
    sitting = sit_down()
    set_disk_fault(:stalled("/state/pack4d"))
    expect sitting.press(" ").contains("B overlaps A.")
    expect sitting.press("{right} d").contains("C fits here.")
    set_disk_fault(:ok)
    wait(1s)
    expect saved_game().game().board.placed == [0, 1]
  })
}

test "whatever fails during a save, the game comes back in a position that it had" with scenarios {
  set_time_limit(120s)
  on_new_machine(() => {
    first = sit_down()
    _ = first.press(" ")
    var had: List<Position> = [saved_game().position()], model = saved_game()
    model.game().slide(:x, is_backward: false)
    had.push(model.position())
    model.game().set_down_or_lift()
    had.push(model.position())
    simulate(() => {
      for typed in [right, " "] {
        first.process.type_text(typed)
        wait(1s)
      }
    })

    scenarios.power_loss()
    expect had.has(saved_game().position())
    screen = sit_down().screen()
    expect not screen.contains(damage) and not screen.contains(not_saved)
  })
}

test "of the copies that start together, just one saves" with scenarios {
  set_time_limit(120s)
  on_new_machine(() => {
    copies = simulate(only: [], () => {
      sim.set_max_delay(10ms)
      started = List.filled_by(3, _ => Sitting())
      for index, sitting in started {
        wait(1s)
        sitting.process.type_text("{["A", "B", "C"][index]} ")
      }

      started
    })

    wait(2s)
    savers = copies.filter(sitting => not sitting.screen().contains(not_saved))
    expect savers.size == 1
    expect saved_game().game().board.placed == [Size(copies.find(savers[0]) else panic("it's one"))]
  })
}

test "a well-formed game that breaks a rule is set aside" with scenarios {
  on_new_machine(() => {
    var position = App.new().position()
    if each(true, false) {
      position.games[6].blocks[0] = mirrored(position.games[6].blocks[0])
    } else {
      position.games[0].placed = [0, 1]
    }

    position.current = 1
    saved = save_format.encode(position)
    write_file(game_path, saved)
    sitting = sit_down()
    expect sitting.screen().contains(damage) and sitting.screen().contains("1. Two Slices")
    expect read_file_bytes("/state/pack4d/damaged-1") == saved
    expect not sitting.press(each("x", right, escape)).contains(damage)
  })
}

test "a run with no terminal doesn't set a damaged game aside unseen" with scenarios {
  on_new_machine(() => {
    write_file(game_path, "nonsense")
    expect scenarios.run_command("").exit_code == 1 and saved_bytes() == "nonsense".bytes
  })
}

test "q asks nothing, and the game comes back with its order and its dots" with scenarios {
  on_new_machine(() => {
    first = sit_down()
    before = first.press("{first_solution}n 1")
    expect first.end_with("q") == 0 and not first.process.terminal_output().contains(question)
    second = sit_down()
    expect second.screen() == before and before.contains("2. The") and before.contains("● ◉ ○")
    expect second.press("p").contains("The box is full")
    for name in ["C", "B", "A"] {
      screen = second.press("u")
      expect screen.contains("{name} fits here.") and not screen.contains("is full")
    }

    expect second.press("n").contains("● ◉ ○")
  })
}

test "no help page or question is showing on return" with scenarios {
  on_new_machine(() => {
    first = sit_down()
    before = first.press(" ")
    (typed, code) = each(("?q", 0), ("r{ctrl_c}", 130))
    expect first.end_with(typed) == code and sit_down().screen() == before
  })
}

test "no hint is shown on return, but h goes on with no new search" with scenarios {
  set_time_limit(120s)
  on_new_machine(() => {
    first = sit_down()
    _ = first.press("ph")
    expect becomes_true(5s, () => first.screen().contains("Hint: A goes"))
    marked = cells_marked(first.press("f h"), Point(3, 3, 3, 3), '◆')
    expect first.end_with("q") == 0
    second = sit_down()
    expect not second.screen().contains("◆")
    screen = second.press("h")
    expect screen.contains("Hint: B goes")
      and cells_marked(screen, Point(3, 3, 3, 3), '◆') == marked
    expect not second.process.terminal_output().contains("Searching")
  })
}

test "a later sitting goes on from the newest hint" with scenarios {
  on_new_machine(() => {
    size = Point(3, 2, 2, 1)
    first = sit_down()
    if each(false, true) { expect first.press("h").contains("It's there now") }
    stayed = first.press("dh")
    marked = cells_marked(stayed, size, '◆')
    expect stayed.contains("It's there now") and marked.size == 3
    expect marked.all(cell => cell.z == 1)
    expect first.press("3").contains("A sticks out of the box along w.")
    expect first.end_with("q") == 0
    second = sit_down()
    expect second.press("h").contains("Turn it with")
    expect cells_marked(second.screen(), size, '◆') == marked
    expect not second.process.terminal_output().contains("Searching")
  })
}

test "a puzzle that's started again comes back so, and is still solved" with scenarios {
  on_new_machine(() => {
    first = sit_down()
    start = first.screen()
    expect first.press("{right}1r") == start
    expect first.press("n p{first_solution}r").contains("Start this puzzle again?")
    expect first.press("nry") == start and first.end_with("q") == 0
    second = sit_down()
    expect second.screen() == start
    screen = second.press("n")
    expect screen.contains("B overlaps A.") and screen.contains("● ◉ ○")
  })
}

test "a second copy shows the game, but never saves" with scenarios {
  on_new_machine(() => {
    first = sit_down()
    before = first.press(" ")
    second = sit_down()
    expect second.screen().contains("B overlaps A.") and second.screen().contains(not_saved)
    expect not first.screen().contains(not_saved) and first.end_with("q") == 0
    expect second.press("{right} q").contains(question) and second.end_with("y") == 0
    expect sit_down().screen() == before
  })
}

test "a second copy says why it can't save, except while a hint's words show" with scenarios {
  on_new_machine(() => {
    first = sit_down()
    second = sit_down()
    expect second.screen().contains(not_saved) and words_on(second.screen()) == another_copy
    full = second.press(first_solution)
    expect full.contains("The box is full") and words_on(full) == another_copy
    expect words_on(second.press("n")) == another_copy
    expect words_on(second.press("h")).starts_with("Hint: A goes on the ◆ cells.")
    expect words_on(second.press(" ")) == another_copy
    expect second.end_with("qy") == 0
    screen = first.press("A")
    expect words_on(screen) == puzzles.all[0].advice and not screen.contains(not_saved)
  })
}

test "a second copy counts as running, and says why it can't save after the first has ended"
    with scenarios {
  on_new_machine(() => {
    first = sit_down()
    second = sit_down()
    expect first.end_with("q") == 0 and words_on(second.press("d")) == another_copy
    third = sit_down()
    expect words_on(third.screen()) == another_copy
    expect second.end_with("q") == 0 and third.end_with("q") == 0
    screen = sit_down().screen()
    expect words_on(screen) == puzzles.all[0].advice and not screen.contains(not_saved)
  })
}

type Choices = List<u8> where it.size <= 12

test "whatever a second copy finds and is typed, just a hint hides why it can't save" (
  choices: Choices,
  finds: u8,
) with scenarios {
  set_time_limit(120s)
  on_new_machine(() => {
    first = sit_down()
    match finds % 4 {
      0 => _ = first.press(first_solution)
      1 => write_file(game_path, "nonsense")
      2 => write_file("{game_path}/inside", "")
      else => {}
    }

    second = sit_down()
    expect words_on(second.screen()) == another_copy
    keys = ["h", "hf ", " ", "u", "n", "ry", "??", "4{right}", "\t", "x"]
    var has_asked = false
    for choice in choices {
      typed = keys[choice % keys.size]
      has_asked = has_asked or typed.has('h')
      words = words_on(second.press(typed))
      is_hint = ["Hint: ", "Searching", "The other blocks"].any(start => words.starts_with(start))
      expect words == another_copy or has_asked and is_hint
    }
  })
}

test "a lone copy that can't save doesn't blame another" with scenarios {
  on_new_machine(() => {
    match each("lock", "folder", "game", "disk") {
      "lock" => write_file("/state/pack4d/lock/inside", "")
      "folder" => write_file("/state", "a file")
      "game" => write_file("{game_path}/inside", "")
      else => set_disk_fault(:full)
    }

    screen = sit_down().press(" ")
    expect screen.contains(not_saved) and words_on(screen) == puzzles.all[0].advice
  })
}

test "damaged games are kept byte for byte, and a block that sticks out isn't damage"
    with scenarios {
  on_new_machine(() => {
    expect sit_down().end_with("3q") == 0
    second = sit_down()
    expect second.screen().contains("A sticks out of the box along w.")
    expect not second.screen().contains(damage) and second.end_with("q") == 0

    whole = saved_bytes()
    damaged: List<List<u8>> = [whole[..whole.size / 2], []]
    for contents in damaged {
      write_file(game_path, contents)
      sitting = sit_down()
      expect sitting.screen().contains(damage) and sitting.screen().contains("A fits here.")
      expect not sitting.press(" ").contains(damage) and sitting.end_with("q") == 0
    }

    for index, contents in damaged {
      expect read_file_bytes("/state/pack4d/damaged-{index + 1}") == contents
    }
  })
}

test "with a file in place of the folder, the game is played but not saved" with scenarios {
  on_new_machine(() => {
    write_file("/state", "a file")
    first = sit_down()
    expect first.screen().contains(not_saved)
    screen = first.press("p")
    expect screen.lines()[0].contains("12. Eighty-One  3×3×3×3  Not saved")
    expect screen.count("○") == 11 and screen.count("┘") == 9
    expect screen.contains("Tab   pick a block") and screen.contains("q     quit")
    expect first.end_with("{right}q") == 0
    second = sit_down()
    expect second.press(" q").contains(question) and second.end_with("y") == 0
    expect read_file_bytes("/state") == "a file".bytes
  })
}

test "a full disk keeps the last good save, and the next change tries again" with scenarios {
  on_new_machine(() => {
    first = sit_down()
    _ = first.press(" ")
    set_disk_fault(:full)
    expect first.press("{right} ").contains(not_saved) and saved_game().game().board.placed == [0]
    expect first.press("q").contains(question)
    _ = first.press("n")
    set_disk_fault(:ok)
    expect not first.press("d").contains(not_saved) and first.end_with("q") == 0
    expect saved_game().game().board.placed == [0, 1]
      and sit_down().screen().contains("C fits here.")
  })
}

test "a save that failed is tried again as the program ends" with scenarios {
  on_new_machine(() => {
    sitting = sit_down()
    set_disk_fault(:full)
    expect sitting.press(" ").contains(not_saved)
    set_disk_fault(:ok)
    (typed, code) = each(("q", 0), (ctrl_c, 130))
    expect sitting.end_with(typed) == code and saved_game().game().board.placed == [0]
  })
}

test "q saves a game whose file has been deleted meanwhile" with scenarios {
  on_new_machine(() => {
    sitting = sit_down()
    _ = sitting.press(" ")
    scenarios.remove_file(game_path)
    expect sitting.end_with("q") == 0 and saved_game().game().board.placed == [0]
  })
}

test "whatever fails, q quits without asking only if the game is safe" with scenarios {
  set_time_limit(120s)
  on_new_machine(() => {
    sitting = sit_down()
    code = simulate(() => {
      _ = sitting.press(" ")
      sitting.end_with("{right} q")
    })

    scenarios.power_loss()
    if code == 0 { expect saved_game().game().board.placed == [0, 1] }
  })
}

fn has_color(frame: tui.Frame) -> Bool {
  styles = frame.runs().flat_map(runs => runs.map(run => run.style))
  styles.any(style => style.color is not :usual or style.background is not :usual)
}

test "NO_COLOR takes away just the colors, and a placed block is in reverse video" with scenarios {
  on_new_machine(() => {
    (colored, plain) = (sit_down(), sit_down("NO_COLOR=1 XDG_STATE_HOME=/other"))
    expect plain.press(" ") == colored.press(" ")
    expect has_color(colored.frame()) and not has_color(plain.frame())

    // B is in hand, and overlaps two of A's three cells.
    box_rows = plain.frame().runs().filter(runs => runs.any(run => run.text.contains("│")))
    reversed = box_rows.flat_map(runs => runs.filter(run => run.style.reverse))
    solid = reversed.map(run => run.text).join("")
    expect solid.count("A") == 1 and solid.count("×") == 2 and solid.count("B") == 0
  })
}

test "--help and an unknown option need no terminal, and make no folder" with scenarios {
  on_new_machine(() => {
    helped = scenarios.run_command("--help")
    expect helped.exit_code == 0 and helped.stdout.starts_with("usage: pack4d")
    refused = scenarios.run_command("--nonsense")
    expect refused.exit_code == 2 and refused.stderr.contains("unknown option")
    scenarios.main_host().edit_disk(disk => { expect not disk.is_folder("/state") })
  })
}
