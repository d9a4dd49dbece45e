import icons { Icon }
import widgets/shortcuts
import ./cards { Cards }
import ./controls { Controls }
import ./field_guide { FieldGuide }
import ./groves { GrovePicker, Triumph }
import ./keys { Action }
import ./session
import ./stage { Stage }
import ./words

var listener = shortcuts.Listener()
var is_reading_guide = false

fn run(command: Action) {
  match command {
    :start_or_pause => session.start_or_pause()
    :water => Window.focus("water")
    :salt => Window.focus("salt")
    :hurry => session.toggle_hurry()
    :guides => session.toggle_guides()
    :undo => session.undo_day()
  }
}

// The giraffes mustn't eat a sculpture while its owner is reading.
fn open_guide() {
  session.pause()
  @is_reading_guide = true
}

view Page() {
  <main
    class="light"
    on.keydown={
      if not event.repeat and @listener.press(event, keys.commands) is some(command) {
        run(command)
      }
    }
  >
    <header>
      <h1>"Topiary by Giraffe"</h1>
      <GrovePicker/>
      <button on.click={open_guide()}><Icon name={icons.book_open}/>"How to play"</button>
    </header>
    <div class="frame">
      <Stage key={session.play.site}/>
      if session.play.phase == :triumph { <Triumph/> }
    </div>
    <div class="bar">
      <Controls/>
      <p class="advice" role="status">{words.advice(session.play)}</p>
    </div>
    <Cards/>
    if @is_reading_guide { <FieldGuide on.close={@is_reading_guide = false}/> }
  </main>
}
