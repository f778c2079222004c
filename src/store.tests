import system { FakeDisk, FakeEnv }

const game_path = "/state/pack4d/game"

with Env = FakeEnv { vars: Map.of_pairs([("XDG_STATE_HOME", "/state"), ("HOME", "/home")]) },
  Fs, Disk, FileInfo, FileControl = FakeDisk.new()

// A position for each block of the first puzzle, in which that one is set down.
fn with_block_down(index: Size) -> Position {
  var app = App.new()
  app.game().pick(index)
  app.game().set_down_or_lift()
  app.position()
}

fn save_and_end(position: Position) { expect open().store.save(position) }

fn Opened.is_new_game(self) -> Bool { @app == App.new() }

test "the game is kept under XDG_STATE_HOME, or else in the home folder" {
  (state_home, folder) = each(
    (some("/state"), "/state/pack4d"),
    (some(""), "/home/.local/state/pack4d"),
    (some("~/state"), "/home/.local/state/pack4d"),
    (some("state"), "/home/.local/state/pack4d"),
    (some("./state"), "/home/.local/state/pack4d"),
    (none, "/home/.local/state/pack4d"),
  )

  Env.vars.swap_remove("XDG_STATE_HOME")
  if state_home is some(path) { Env.vars["XDG_STATE_HOME"] = path }
  expect open().is_new_game()
  save_and_end(with_block_down(0))
  opened = open()
  expect opened.app.position() == with_block_down(0) and opened.notice != :was_set_aside
  expect Fs.files.keys().sorted() == ["{folder}/game", "{folder}/lock"]
}

type Start = unset | root | plain | here | above | tilde | dollar | space
type Names = List<u8> where it.size <= 3

// Sets a variable to a path that starts so, and returns that if it's absolute.
fn set_path(variable: Str, start: Start, names: Names) -> Text? {
  Env.vars.swap_remove(variable)
  rest = names.map(name => ["state", "a b", "~", "é"][name % 4]).join("/")
  Env.vars[variable] = match start {
    :unset => return none
    :root => "/top/{rest}"
    :plain => rest
    :here => "./{rest}"
    :above => "../{rest}"
    :tilde => "~/{rest}"
    :dollar => "$HOME/{rest}"
    :space => " /{rest}"
  }

  if start is :root { "/top/{rest}".trim_suffix("/") } else { none }
}

test "whatever the settings are, nothing is kept in a place that depends on the working folder" (
  state_home: (Start, Names),
  home: (Start, Names),
) {
  in_state_home =
    set_path("XDG_STATE_HOME", state_home.0, state_home.1).map(path => "{path}/pack4d")
  in_home = set_path("HOME", home.0, home.1).map(path => "{path}/.local/state/pack4d")
  folders_before = copy Fs.folders
  is_saved = open().store.save(with_block_down(0))
  if (in_state_home else in_home) is some(folder) {
    expect is_saved and Fs.files.keys().sorted() == ["{folder}/game", "{folder}/lock"]
  } else {
    expect not is_saved and Fs.files.is_empty() and Fs.folders == folders_before
  }
}

test "with no folder, it's a new game that's never saved" {
  if each(true, false) { Env.vars = Map() } else { Fs.files["/state"] = copy "a file".bytes }
  before = copy Fs.files
  opened = open()
  expect opened.is_new_game() and not opened.store.save(with_block_down(0)) and Fs.files == before
}

test "each damaged game is set aside under a name of its own" {
  damaged = [copy "nonsense".bytes, [], List.filled(save_format.max_bytes + 1, u8(0))]
  for contents in damaged {
    Fs.write_file(game_path, contents)
    opened = open()
    expect opened.is_new_game()
      and opened.notice == :was_set_aside
      and opened.store.save(with_block_down(0))
  }

  for index, contents in damaged {
    expect Fs.files["/state/pack4d/damaged-{index + 1}"] == contents
  }
}

test "a game that can't be read is left alone, even once it can be" {
  save_and_end(with_block_down(0))
  Fs.denied = [game_path]
  {
    opened = open()
    Fs.denied = []
    expect opened.is_new_game() and opened.notice != :was_set_aside
    expect not opened.store.save(with_block_down(1))
  }

  expect open().app.position() == with_block_down(0)
}

test "whichever call fails as it opens, what was saved is opened or kept" {
  save_and_end(with_block_down(0))
  if each(false, true) { Fs.write_file(game_path, "nonsense") }
  before = copy Fs.files[game_path]
  Fs.failing_calls = [each(0..50)]
  opened = open()
  Fs.failing_calls = []
  expect opened.notice != :second_copy
  is_saved = opened.store.save(with_block_down(1))
  expect Fs.files.any((_, contents) => contents == before)
    or is_saved and opened.app.position() == with_block_down(0)
  expect opened.notice != :was_set_aside or Fs.files["/state/pack4d/damaged-1"] == before
}

test "a second copy opens the game, but never saves, even once the first has ended" {
  first = open()
  expect first.store.save(with_block_down(0))
  second = open()
  _ = take first
  expect second.app.position() == with_block_down(0) and not second.store.save(with_block_down(1))

  // It's a running copy too.
  expect not open().store.can_save()
  _ = take second
  last = open()
  expect last.app.position() == with_block_down(0) and last.store.can_save()
}

test "a second copy doesn't set a damaged game aside" {
  _first = open()
  Fs.write_file(game_path, "nonsense")
  before = copy Fs.files
  second = open()
  expect second.is_new_game() and second.notice != :was_set_aside and not second.store.can_save()
  expect Fs.files == before
}

test "a save that fails leaves the last good one, and the next can work" {
  opened = open()
  store = opened.store
  expect store.save(with_block_down(0))
  before = copy Fs.files
  room = replace(edit Fs.free_bytes, each(0, 1000))
  expect not store.save(with_block_down(1)) and Fs.files == before
  Fs.free_bytes = room
  expect store.save(with_block_down(2))
  expect save_format.decode(Fs.files[game_path])?.position() == with_block_down(2)
}

test "a power cut during a save leaves the old game or the new one" {
  var is_saved = false
  {
    opened = open()
    store = opened.store
    expect store.save(with_block_down(0))
    Disk.power_loss_after = each(0..8)
    is_saved = store.save(with_block_down(1))
  }

  Disk.restart(each(0..6))
  position = open().app.position()
  expect position == with_block_down(1) or not is_saved and position == with_block_down(0)
}
