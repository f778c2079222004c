// A search's five seconds, as a player sees them.
import ./player { Player }
import ./puzzles
import ./typing { hard_position, up }

test "a hint arrives in time, even where the search's first choice leads nowhere" {
  set_time_limit(120s)
  var player = Player()
  expect player.press("pB115${up}dw B").contains("B is set down.")
  screen = player.wait_for_hint(frame_time: 10ms)  // This is about how long a real frame takes.
  expect screen.contains("Hint: C goes on the ◆ cells.")
}

test "a search has five seconds each time h sets it going, however long the game has been open" {
  var player = Player()
  _ = player.press(hard_position)
  for _ in 0..2 {
    player.session.advance(1m)
    _ = player.press("h")
    player.session.advance(4990ms)
    screen = player.press("")
    expect screen.contains("Searching") and not screen.contains("come out")
    player.session.advance(10ms)
    expect player.press("").contains("The search ran out of time")
  }
}

test "a search that's left at once gives its hint on return" {
  var player = Player()
  _ = player.press("phn")
  _ = player.wait(6s)
  var screen = player.press("p")
  while screen.contains("Searching") { screen = player.wait(10ms) }
  expect screen.contains("Hint: A goes on the ◆ cells.")
}

test "a search's five seconds count only while its puzzle is open" {
  var player = Player()
  _ = player.press("{hard_position}h")
  for stay in [1s, 2s] {
    _ = player.wait(stay)
    _ = player.press("n")
    _ = player.wait(1m)
    expect player.press("p").contains("Searching")
  }

  expect player.wait(1.5s).contains("Searching")
  expect player.wait(1s).contains("The search ran out of time")
  expect player.press("np").contains("The search ran out of time")
  expect player.press("h").contains("Searching")
  expect player.wait(4990ms).contains("Searching")
  expect player.wait(10ms).contains("The search ran out of time")
}

test "keys work during a search, and changing the box ends it" {
  var player = Player()
  expect player.press("{hard_position}hC").contains("Searching")
  expect player.game().selected == 2
  expect not player.press("u").contains("Searching")
  expect player.session.next_timeout() is none
}

type Errand = ask | next | previous | there_and_back | wait(u8) | read_help(u8)
type Errands = List<Errand> where it.size <= 30

test "each search has just five seconds with its own puzzle open" (errands: Errands) {
  var player = Player { ..Player(), effort: 0 }  // With no effort, no search can finish.
  _ = player.press("hnh")
  var open = 1, time_left = Map.of_pairs([(0, 5s), (1, 5s)])
  for errand in errands {
    var stay = 250ms
    match errand {
      :ask => {
        _ = player.press("h")
        if (time_left.get(open) else 0s) <= 0s { time_left[open] = 5s }
      }
      :next | :previous => {
        _ = player.press(if errand is :next { "n" } else { "p" })
        open = (open + if errand is :next { 1 } else { -1 }).floor_mod(puzzles.all.size)
      }
      :there_and_back => _ = player.press("np")
      :wait(count) => stay *= 1 + count % 24
      :read_help(count) => {
        _ = player.press("?")
        stay *= 1 + count % 24
      }
    }

    var screen = player.wait(stay)
    if errand is :read_help(_) { screen = player.press("?") }
    if edit time_left.get(open) is some(time) { time -= stay }
    expect screen.contains("Searching") == (time_left.get(open) is some(time) and time > 0s)
    expect screen.contains("out of time") == (time_left.get(open) is some(time) and time <= 0s)
  }

  // Each search that's still running stops on the very millisecond that the model says.
  for index, time in time_left {
    _ = player.press("p".repeat((open - index).floor_mod(puzzles.all.size)))
    open = index
    if time > 0s { expect player.wait(time - 1ms).contains("Searching") }
    expect player.wait(1ms).contains("out of time")
  }
}
