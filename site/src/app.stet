import ./cards { Cards }
import ./controls { Controls }
import ./groves { GrovePicker, Triumph }
import ./session
import ./stage { Stage }
import ./words

view Page() {
  <main class="light">
    <header>
      <h1>"Topiary by Giraffe"</h1>
      <GrovePicker/>
    </header>
    <div class="frame">
      <div class="window"><Stage key={session.play.site}/></div>
      if session.play.phase == :triumph { <Triumph/> }
    </div>
    <div class="bar">
      <Controls/>
      <p class="advice" role="status">{words.advice(session.play)}</p>
    </div>
    <Cards/>
  </main>
}
