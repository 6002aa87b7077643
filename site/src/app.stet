import ./game
import ./keys
import ./views/delivery { Delivery }
import ./views/tally { Tally }
import ./views/warehouse { Warehouse }

view Page() {
  <main class="light" on.keydown={keys.press(event)}>
    <Masthead/>
    if game.phase == :delivered { <Delivery/> } else { <Warehouse/> }
  </main>
}

view Masthead() {
  <header>
    <hgroup>
      <h1>"Seal the Box"</h1>
      <p>"Order {game.order_number}"</p>
    </hgroup>
    if game.phase != :delivered { <Tally/> }
  </header>
}
