// The screen that ends a game.
import ../game
import ../parcel { total_air }
import ./doorstep { Doorstep }

pub view Delivery() {
  <div class="delivery">
    <Doorstep parcels={game.shift.sealed}/>
    <section class="note">
      // The heading takes the focus, so that a late press of Space can't start another game.
      <h2 tabindex="-1" autofocus>
        "You shipped " <strong>{total_air(game.shift.sealed)}</strong> " squares of air"
      </h2>
      <button on.click={game.reset()}>"Try it again"</button>
    </section>
  </div>
}
