// "Your best" for the game on the page, and the records that it's kept in.
import storage

import ./game
import ./parcel { total_air }
import ./records { Records }

live order_records = storage.slot("records", Records {})
live week_records = storage.slot("week_records", Records {})

live is_week = game.assignment.kind == :week
live records = if @is_week { @week_records.value } else { @order_records.value }
pub live least_air = @records.best(game.assignment.number, game.pace)

// The air with which an order was finished, or a week's job was kept.
live score: Int? = if game.week is some(week) {
  if week.standing(game.shift) == :kept { week.total_shipped(game.shift) } else { none }
} else {
  if game.shift.is_over() { total_air(game.shift.sealed) } else { none }
}

task save_score {
  run while @score is some(shipped)

  (number, pace) = (game.assignment.number, game.pace)
  if @is_week {
    @week_records.change(it => it.add(number, pace, shipped))
  } else {
    @order_records.change(it => it.add(number, pace, shipped))
  }
}
