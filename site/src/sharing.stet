// A result to paste to a friend, with a link to the same order.
import browser
import widgets/toasts

import ./game
import ./mood { Mood, mood_about }
import ./parcel { total_air }

table tile(mood: Mood) -> Str {
  :delighted => "🟩"
  :calm      => "🟨"
  :uneasy    => "🟧"
  :aghast    => "🟥"
}

fn result_text() -> Text {
  parcels = game.shift.sealed
  [
    "Seal the Box, order {game.order_number}, {game.pace.label}",
    parcels.map(parcel => tile(mood_about(parcel))).join("") + " {total_air(parcels)} air",
    "{window.location.origin}{window.location.pathname}?order={game.order_number}",
  ].join("\n")
}

pub action copy_result() {
  skip if running

  if await Clipboard.write(result_text()) {
    toasts.show("Copied, with a link to this order.", kind: :success)
  } else {
    toasts.show("This browser wouldn't copy it.", kind: :error)
  }
}
