// A result to paste to a friend, with a link to the same order or week, at the same pace.
import browser
import widgets/toasts

import ./address
import ./days { Day }
import ./game
import ./mood { Mood, mood_about }
import ./parcel { total_air }
import ./shift { Shift }
import ./week { Week }

table tile(mood: Mood) -> Str {
  :delighted => "🟩"
  :calm      => "🟨"
  :uneasy    => "🟧"
  :aghast    => "🟥"
}

fn tiles_and_air(shift: Shift) -> Text {
  shift.sealed.map(parcel => tile(mood_about(parcel))).join("") + " {total_air(shift.sealed)} air"
}

// How a week that's over has ended.
pub fn outcome(week: Week, today: Shift) -> Text {
  if week.standing(today) == :sacked { return "Sacked on {week.day.label}" }
  "Kept the job with {week.air_left(today)} air left"
}

fn result_text() -> Text {
  week = game.week else return shared("order", address.order_number, [tiles_and_air(game.shift)])
  var lines = List<Text>()
  for i, shift in week.worked + [game.shift] {
    lines.push("{Day.all[i].label[..3]} {tiles_and_air(shift)}")
  }

  shared("week", week.number, lines + [outcome(week, game.shift)])
}

// Puts a title above the lines, and the link below them.
fn shared(kind: Str, number: Int, lines: [Text]) -> Text {
  page = "{window.location.origin}{window.location.pathname}"
  [
    "Seal the Box, {kind} {number}, {game.pace.label}",
    lines.join("\n"),
    "{page}?{kind}={number}&pace={game.pace.name}",
  ].join("\n")
}

pub action copy_result() {
  skip if running

  kind = if game.week is none { "order" } else { "week" }
  if await Clipboard.write(result_text()) {
    toasts.show("Copied, with a link to this {kind}.", kind: :success)
  } else {
    toasts.show("This browser wouldn't copy it.", kind: :error)
  }
}
