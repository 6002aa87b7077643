import ./game
import ./views/tally { Tally }
import ./views/warehouse { Warehouse }

view Page() {
  <main class="light">
    <Masthead/>
    <Warehouse/>
  </main>
}

view Masthead() {
  <header>
    <hgroup>
      <h1>"Seal the Box"</h1>
      <p>"Order {game.order_number}"</p>
    </hgroup>
    <Tally/>
  </header>
}
