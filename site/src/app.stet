import icons { Icon }
import widgets/shortcuts
import widgets/tooltips
import ./cards { Cards }
import ./controls { Controls }
import ./field_guide { FieldGuide }
import ./groves { GrovePicker, Triumph }
import ./keys { Action }
import ./notices { Notices }
import ./planner { Planner }
import ./planning
import ./postcard
import ./saving
import ./session
import ./sound
import ./stage { Stage }
import ./words

// Only `write` changes the browser's storage, and only to save the game that's being played or to
// dismiss the notice of damage. So no other handler can erase a record or a game.
claim never uses Storage.set except [saving.write]
claim never uses saving.write except [session.save, session.dismiss_losses]

var listener = shortcuts.Listener()
var is_reading_guide = false

fn run(command: Action) {
  // The page hears keys when nothing has the focus, even behind a dialog.
  if planning.is_open { return }
  match command {
    :start_or_pause => session.start_or_pause()
    :water => Window.focus("water")
    :salt => Window.focus("salt")
    :hurry => session.toggle_hurry()
    :guides => session.toggle_guides()
    :undo => session.undo_day()
  }
}

// The giraffes mustn't eat a sculpture while its owner is reading.
fn open_guide() {
  session.pause()
  @is_reading_guide = true
}

view Page() {
  <main
    class="light"
    on.keydown={
      if not event.repeat and @listener.press(event, keys.commands) is some(command) {
        run(command)
      }
    }
  >
    <header>
      <h1>"Topiary by Giraffe"</h1>
      <GrovePicker/>
      <Extras/>
    </header>
    <div class="frame">
      <Stage key={session.play.site}/>
      if session.play.phase == :triumph { <Triumph/> }
    </div>
    <div class="bar">
      <Controls/>
      <p class="advice" role="status">{words.advice(session.play)}</p>
    </div>
    <Cards/>
    <Notices/>
    <tooltips.Tooltips/>
    if @is_reading_guide { <FieldGuide on.close={@is_reading_guide = false}/> }
    if planning.is_open { <Planner/> }
  </main>
}

view Extras() {
  <div class="extras">
    <button
      class="icon"
      aria-label="Sound"
      data-tip="Sound"
      aria-pressed={sound.is_on}
      on.click={sound.toggle()}
    >
      <Icon name={if sound.is_on { icons.volume_2 } else { icons.volume_x }}/>
    </button>
    <button
      class="icon"
      aria-label="Postcard"
      data-tip="Save a postcard"
      on.click={postcard.download()}
    >
      <Icon name={icons.camera}/>
    </button>
    <button aria-label="How to play" on.click={open_guide()}>
      <Icon name={icons.book_open}/><span class="wide-only">"How to play"</span>
    </button>
  </div>
}
