// Brings the tab's saved game back, or starts a fresh one, whenever the page comes to an address.
part of game

// The tab's game goes on if it's the one that the address asks for. If not, an order's game is
// dropped, but a week stays saved until another belt starts and is saved in its place.
task follow_address {
  restart on address.linked_week, address.order_number

  if address.linked_week is none { daily.bring_back_unfinished(address.linked_order) }
  if saved_game.resume(address.wanted) is some(resumed) { return go_on_from(resumed) }
  set_up(address.linked_pace else @pace)
  saved_game.erase_unless_week()
}

// Back can bring a page out of the browser's cache just as it was left, though the tab's game has
// since moved on or been dropped.
task catch_up_on_return {
  window.on_pageshow(event => if event.persisted { follow_address.restart() })
  await until false
}

fn go_on_from(resumed: saved_game.Resumed) {
  @week = resumed.week
  @belt = resumed.belt
  @phase = if resumed.is_morning { :ready } else if @shift.is_over() { :delivered } else { :paused }
  daily.note_resumed(address.order_number, resumed.is_daily)
}
