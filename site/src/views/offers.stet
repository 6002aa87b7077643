// What a start screen offers beside the belt, each with a line to explain it.
import icons { Icon }

import ../address
import ../game
import ./controls { TakeOutButton }

pub view SecondChance() {
  live how_often = if game.week is none { "Once in an order" } else { "Once a day" }

  <div class="offer">
    <TakeOutButton/>
    <p class="muted">"{@how_often}, this lifts out the item that called for the Behemoth."</p>
  </div>
}

pub view JobOffer() {
  <div class="offer">
    <button on.click={address.go_to_new(:week)}>
      <Icon name={icons.calendar_days}/>"Work a week"
    </button>
    <p class="muted">"Five orders, changing cartons and a job to lose."</p>
  </div>
}
