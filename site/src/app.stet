import ./views/stage { Stage }
import ./views/tally { Tally }

view Page() {
  <main class="studio dark">
    <header><h1>"The Last " <em>"Two"</em> " Cowlicks"</h1></header>
    <Stage/>
    <aside class="count"><Tally/></aside>
  </main>
}
