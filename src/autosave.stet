// Saves each change in a task of its own, so that keys don't wait for the disk.
import tasks
import ./app { Position }
import ./store { Store }

const became_due = tasks.Notify.new()
pub const finished = tasks.Notify.new()

pub shared port Saves = Outbox { offer, insist, start, finish, is_busy, is_up_to_date, has_failed }

// What the screen's task and the saving task share. Changes that come during a save go together in
// the next one.
pub type Outbox {
  can_save: Bool,
  newest: Position,
  is_due: Bool = false,
  being_saved: Position? = none,
  // What a new sitting would open. It's none if the last save failed, or if there can't be any.
  saved: Position?,
}
  // No change is passed over. It's due, being saved or saved, unless saving has failed.
  claim if @can_save and not @is_due and (@being_saved else @saved) is some(latest) {
    latest == @newest
  }
  claim @can_save or not @is_due and @being_saved is none and @saved is none

pub fn Outbox.new(opened: Position, can_save: Bool) -> Outbox {
  Outbox { can_save, newest: opened, saved: if can_save { opened } else { none } }
}

pub fn Outbox.offer(edit self, take position: Position) {
  claim @newest == old position
  claim @is_due == (old @is_due or @can_save and @newest != old @newest)

  if position == @newest { return }
  @newest = position
  @is_due = @can_save
  became_due.wake_all()
}

// Asks for a save even if nothing has changed, since the last may have failed or been deleted.
fn Outbox.insist(edit self) {
  @is_due = @can_save
  became_due.wake_all()
}

fn Outbox.start(edit self) -> Position? {
  if not @is_due { return none }
  @is_due = false
  @being_saved = @newest
  @newest
}

fn Outbox.finish(edit self, has_worked: Bool) {
  attempt = @being_saved.take()
  @saved = if has_worked { attempt } else { none }
  finished.wake_all()
}

fn Outbox.is_busy(self) -> Bool { @is_due or @being_saved is not none }

fn Outbox.is_up_to_date(self) -> Bool {
  claim if result { @saved == @newest }

  not @is_busy() and not @has_failed()
}

pub fn Outbox.has_failed(self) -> Bool { @saved is none }

// Waits until every change so far has been saved, or has failed to be.
pub fn catch_up() { _ = finished.wait_until(() => not Saves.is_busy()) }

// Waits for a save of this position, and returns whether it worked.
pub fn save_now(position: Position) -> Bool {
  Saves.offer(position)
  Saves.insist()
  catch_up()
  Saves.is_up_to_date()
}

// Saves what `play` offers while it runs. Call this under `with Saves`, and then `save_last`.
pub fn during<R>(store: Store, play: fn() -> R) -> R {
  tasks.cancel_when(
    () => play(),
    () => while became_due.wait_for_item(() => Saves.start()) is :ok(position) {
      Saves.finish(store.save(position))
    },
  )
}

// Saves the game as play has left it, unless that's been done. The saving task has ended by now.
pub fn save_last(store: Store, position: Position) {
  Saves.offer(position)
  if not Saves.is_up_to_date() { _ = store.save(position) }
}
