// A result to paste to a friend, with a link to the same order at the same pace.
import browser
import widgets/toasts

import ./game
import ./mood { Mood, mood_about }
import ./parcel { total_air }

table tile(mood: Mood) -> Str {
  :delighted => "🟩"
  :calm      => "🟨"
  :uneasy    => "🟧"
  :aghast    => "🟥"
}

fn result_text() -> Text {
  parcels = game.shift.sealed
  address = "{window.location.origin}{window.location.pathname}"
  [
    "Seal the Box, order {game.order_number}, {game.pace.label}",
    parcels.map(parcel => tile(mood_about(parcel))).join("") + " {total_air(parcels)} air",
    "{address}?order={game.order_number}&pace={game.pace.name}",
  ].join("\n")
}

pub action copy_result() {
  skip if running

  if await Clipboard.write(result_text()) {
    toasts.show("Copied, with a link to this order.", kind: :success)
  } else {
    toasts.show("This browser wouldn't copy it.", kind: :error)
  }
}
