// The journal in the browser's storage: reading it, writing it, and doing without when that fails.
import storage
import ./rules/game { Game }
import ./rules/journal { Backlog, Journal, Losses }

const storage_key = "topiary"

// `on.change` runs whenever the journal may have changed, by this tab's doing or another's.
pub helper saved_journal(on.change) {
  live slot = storage.slot(
    storage_key,
    Journal(),
    from_text: journal.from_text,
    shows_notice: false,
    on.outside_change: hear_other_tab(),
  )

  // Nothing reads this, but it has to stay. Once a save has failed, the slot hears no other tab
  // until a save works again, and this listens in its place.
  live listener = storage.watch(storage_key, on.outside_change: if @has_failed { hear_other_tab() })

  // What was last found in storage, and that with this tab's changes on top.
  var backlog = Backlog(@slot.value)
  var has_failed = false
  var is_warning_dismissed = false

  // The journal as this tab has it, stored or not.
  pub live journal = @backlog.wanted
  pub live warns_of_failure = @has_failed and not @is_warning_dismissed

  pub fn note(play: Game, seen: Game) { change((edit it) => it.note(play, seen)) }
  pub fn dismiss_losses() { change((edit it) => it.dismiss_losses()) }

  pub fn dismiss_warning() { @is_warning_dismissed = true }
  pub fn renew_warning() { @is_warning_dismissed = false }

  fn hear_other_tab() {
    read()
    on.change()
  }

  // Takes in what's stored now. Changes that couldn't be saved stay on top of it.
  fn read() {
    if @has_failed {
      text = Storage.get(:local, storage_key)
      @backlog = @backlog.on_top_of(text.map(it => journal.from_text(it)) else Journal())
    } else {
      @slot.read_again()
      @backlog = Backlog(@slot.value)
    }
  }

  // Makes a change to the newest journal, and stores it along with any that couldn't be saved.
  fn change(make_change: pure fn(edit Journal)) {
    read()
    make_change(edit @backlog.wanted)
    write(@slot, @backlog)
    @has_failed = @slot.has_failed
    if not @has_failed { renew_warning() }
    on.change()
  }
}

// Every write to the browser's storage is here. A damaged text is copied before it's replaced.
fn write(slot: storage.slot<Journal>, backlog: Backlog) {
  if backlog.stored.losses != Losses {} and Storage.get(:local, storage_key) is some(text) {
    if journal.intact(text) is none { _ = Storage.set(:local, "{storage_key}.unread", text) }
  }

  slot.set(backlog.wanted)
}
