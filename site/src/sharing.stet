// A result to paste to a friend, with a link to the same order or week, at the same pace.
import browser
import widgets/toasts

import ./days { Day }
import ./game
import ./mood { Mood, mood_about }
import ./parcel { total_air }
import ./shift { Shift }

table tile(mood: Mood) -> Str {
  :delighted => "🟩"
  :calm      => "🟨"
  :uneasy    => "🟧"
  :aghast    => "🟥"
}

fn tiles_and_air(shift: Shift) -> Text {
  shift.sealed.map(parcel => tile(mood_about(parcel))).join("") + " {total_air(shift.sealed)} air"
}

fn score_lines() -> List<Text> {
  week = game.week else return [tiles_and_air(game.shift)]
  var lines = List<Text>()
  for i, shift in week.worked + [game.shift] {
    lines.push("{Day.all[i].label[..3]} {tiles_and_air(shift)}")
  }

  lines + [week.describe_ending(game.shift)]
}

fn result_text() -> Text {
  (kind, number) = (game.assignment.kind.name, game.assignment.number)
  page = "{window.location.origin}{window.location.pathname}"
  [
    "Seal the Box, {kind} {number}, {game.pace.label}",
    score_lines().join("\n"),
    "{page}?{kind}={number}&pace={game.pace.name}",
  ].join("\n")
}

pub action copy_result() {
  skip if running

  kind = game.assignment.kind.name
  if await Clipboard.write(result_text()) {
    toasts.show("Copied, with a link to this {kind}.", kind: :success)
  } else {
    toasts.show("This browser wouldn't copy it.", kind: :error)
  }
}
