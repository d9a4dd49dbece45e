import ./controls { Controls }
import ./stage { Stage }

view Page() {
  <main class="light">
    <header><h1>"Topiary by Giraffe"</h1></header>
    <div class="window"><Stage/></div>
    <div class="bar"><Controls/></div>
  </main>
}
