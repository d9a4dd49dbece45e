import ./stage { Stage }

view Page() {
  <main>
    <header><h1>"Topiary by Giraffe"</h1></header>
    <Stage/>
  </main>
}
