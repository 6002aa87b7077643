import widgets/toasts

import ./address
import ./belt { Belt }
import ./daily
import ./game
import ./keys
import ./personal_best
import ./presses
import ./saved_game
import ./sound { SoundButton }
import ./speaker { Speaker, WebAudio }
import ./views/delivery { Delivery }
import ./views/tally { Tally }
import ./views/warehouse { Warehouse }

// However long the browser stalls, no frame moves the belt by more than a tenth of a second.
claim before Belt.advance(_, ms) { ms <= 100 }
claim never uses Belt.advance except [game.run_until_over]

// Every press that seals goes through the function that claims to save it.
claim never uses Belt.seal except [game.seal]
claim never uses Belt.take_out except [game.take_out]

// Only starting again, or a save that fails, erases a week.
claim never uses saved_game.erase except [
  game.start_over,
  saved_game.store,
  saved_game.erase_unless_week,
]

with Speaker = WebAudio {}

view Page() {
  <main
    class="light"
    class.running={game.phase == :playing}
    on.keydown={keys.press(event)}
    on.pointerdown={presses.note_pointer_down(event)}
    on.pointerup={presses.note_pointer_up(event)}
  >
    <Masthead/>
    if game.phase == :delivered { <Delivery/> } else { <Warehouse/> }
    <toasts.ToastList/>
  </main>
}

view Masthead() {
  <header>
    <hgroup>
      <h1>"Seal the Box"</h1>
      <OrderLine/>
    </hgroup>
    if game.phase != :delivered { <Tally/> }
    <SoundButton/>
  </header>
}

view OrderLine() {
  live is_todays = game.week is none and address.order_number == daily.todays_number

  // The link leaves the game, so it only shows when there's no work under way.
  live links_to_today = if game.week is some(week) {
    (game.phase == :ready and week.day == :monday) or game.is_week_over
  } else {
    not @is_todays and game.phase is :ready | :delivered
  }

  <p>
    if game.week is some(week) {
      "Week {week.number}, {week.day.label}"
    } else if @is_todays {
      "Today's order"
    } else {
      "Order {address.order_number}"
    }
    if personal_best.least_air is some(air) { " · Your best: {air} air" }
    if @links_to_today {
      " · " <a href="?order={daily.todays_number}">"Today's order"</a>
    }
  </p>
}
