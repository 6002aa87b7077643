// Which order the address with no number opens. That's today's, unless the tab has an unfinished
// daily game, which comes back on any later day.
import locale

import ./orders { OrderNumber }
import ./saved_game { SavedGame }

pub var todays_number = read_clock()

// The order at that address. It doesn't follow the date, so that midnight takes nobody's game away.
pub var default_number = @todays_number

// Whether the game on the page is a daily one. This is saved with it.
pub var is_daily = false

// A game is daily if it's begun on its own day, or on the page's default order.
pub fn note_begun(order: OrderNumber) {
  // This asks the clock, since todays_number can be a minute behind.
  @is_daily = order == @default_number or order == read_clock()
}

// It stays daily, and becomes so if it's resumed as the page's default order.
pub fn note_resumed(order: OrderNumber, was_daily: Bool) {
  @is_daily = was_daily or order == @default_number
}

// Makes the tab's unfinished daily game the default, unless the address names some other order.
pub fn bring_back_unfinished(linked_order: OrderNumber?) {
  saved = saved_game.load<SavedGame>() else return
  if not saved.is_daily or (linked_order else saved.order) != saved.order { return }
  belt = saved.resume() else return
  if not belt.shift.is_over() { @default_number = saved.order }
}

fn read_clock() -> OrderNumber { locale.local_date(Clock.now()).map(orders.number_on) else 1 }

task follow_date {
  loop {
    await sleep(1m)
    @todays_number = read_clock()
  }
}

// Timers stand still while a device sleeps.
task check_date_on_return {
  loop {
    await Window.wait_for(["focus", "visibilitychange"])
    @todays_number = read_clock()
  }
}
