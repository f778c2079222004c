// The folder that the game is kept in. No other module touches a file.
import cores
import io
import settings
import tasks
import ./app { App, Position }
import ./save_format

const game_name = "game"

pub type Store {
  // This is none in a copy that must never save.
  folder: io.Folder? = none,
  // Tells copies that start later that this one is running.
  presence: io.Lock? = none,
}

// What the player has to be told about the saved game. A second copy never sets one aside.
pub type Notice = was_set_aside | second_copy

pub data Opened { store: Store = Store {}, app: App = App.new(), notice: Notice? = none }

// Opens the saved game, or else a new one.
pub fn open() -> Opened {
  // The saved game is renamed or replaced only by a copy that's running alone. It's replaced only
  // if there was none, or it has been opened or set aside.
  claim before set_aside(_) { join returned (_, :alone) and load returned :damaged }
  claim if result.store.can_save() {
    join returned (_, :alone)
      and (load returned :missing or load returned :sound(_) or set_aside returned _)
  }

  // Another copy is blamed just if one was found, whatever else has gone wrong.
  claim (result.notice == :second_copy) == (join returned (_, :another_copy))

  folder = open_folder() catch _ { return Opened {} }
  (presence, company) = join(folder)
  var opened = Opened { store: Store { presence } }
  if company is :another_copy { opened.notice = :second_copy }
  match load(folder) {
    :missing => {}
    :sound(app) => opened.app = app
    :unreadable => return opened
    :damaged => if company is :alone {
      set_aside(folder) catch _ { return opened }
      opened.notice = :was_set_aside
    }
  }

  if company is :alone { opened.store.folder = folder }
  opened
}

fn open_folder() -> io.Folder {
  path = if_absolute(settings.path("XDG_STATE_HOME/pack4d"))
    else if_absolute(settings.path("HOME/.local/state/pack4d"))
    else fail settings.invalid("HOME", "it isn't set to an absolute path")
  io.Folder.open_or_create(path)
}

// A relative path would give each working folder a game of its own.
fn if_absolute(take path: Path?) -> Path? {
  if path is some(given) and given.display().starts_with("/") { path } else { none }
}

type Company = alone | another_copy | unknown

// Every copy shares a lock on the folder, which the system releases however that copy ends. Returns
// this one's share, and whether another copy has one.
fn join(folder: io.Folder) -> (io.Lock?, Company) {
  {
    // Copies that start together take turns here, or each might find that it's alone.
    turnstile = folder.open_to_write("lock", durable: false)
    turnstile.lock(wait: 1s)
    company = company_in(folder)
    (folder.lock(wait: 0s, shared: true), company)
  } catch _ {
    (none, :unknown)
  }
}

fn company_in(folder: io.Folder) -> Company {
  _lock = folder.lock(wait: 0s) catch e {
    return if e.reason is :busy { :another_copy } else { :unknown }
  }

  :alone
}

type Found = missing | sound(App) | damaged | unreadable

fn load(folder: io.Folder) -> Found {
  saved = folder.read(game_name, max_bytes: save_format.max_bytes) catch e {
    return match e.reason {
      :missing => :missing
      :too_large => :damaged
      else => :unreadable
    }
  }

  :sound(save_format.decode(saved) else return :damaged)
}

fn set_aside(folder: io.Folder) {
  var number = 1
  loop {
    folder.rename_new(game_name, "damaged-{number}") catch io.Error { reason: :exists, .. } {
      number += 1
      continue
    }

    return
  }
}

pub fn Store.can_save(self) -> Bool { @folder is not none }

// Replaces the saved game in one step, and returns whether that's sure to outlast a power cut.
// Other tasks run meanwhile, however slow the disk is, and a signal doesn't cut it short.
pub fn Store.save(self, position: Position) -> Bool {
  claim if result { io.Folder.save returned _ }
  claim before io.Folder.save(_, _, _, _, durable) { @can_save() and durable }

  folder = @folder else return false
  saved = save_format.encode(position)
  tasks.uncanceled(
    forever,
    () => cores.without_blocking(() => folder.save(game_name, saved)),
  ) catch _ {
    return false
  }

  true
}
