// How the packer feels about the parcel in front of him, and what he says.
import ./days { Swap }
import ./parcel { Parcel, max_items }
import ./shift { Shift }

pub type Mood = calm | delighted | uneasy | aghast

pub fn mood_about(open: read Parcel?) -> Mood {
  parcel = open else return :calm
  if parcel.carton == :behemoth { return :aghast }
  match parcel.air() {
    0 => :delighted
    1..=3 => :calm
    else => :uneasy
  }
}

pub fn remark(shift: Shift, gives_hints: Bool) -> Text {
  if shift.is_over() { return "That's the lot. To the van!" }
  if shift.coming.size == shift.order.size { return "I'll pack. You say when to seal." }

  // He goes round his lines, so that he doesn't say the same thing twice running.
  turn = shift.coming.size % 3
  parcel = shift.open else return ["Next box!", "Off it goes.", "Mind the tape."][turn]
  if shift.coming.is_empty() { return "That was the last item." }
  if parcel.items.size == max_items { return "The slip's full. I'll have to seal it." }
  if gives_hints { return hint(shift) }

  match mood_about(parcel) {
    :delighted => ["Not a square to spare!", "Oh, that's lovely.", "Like a glove!"][turn]
    :calm => ["Nice and snug.", "Hardly a rattle.", "I've shipped worse."][turn]
    :uneasy => ["It's a bit roomy.", "That'll rattle.", "Room for one more?"][turn]
    :aghast => [
      "I can't see the belt.",
      "My first apartment was smaller.",
      "Hello? Hello? There's an echo.",
    ][turn]
  }
}

pub fn announce(swap: Swap) -> Text { "The {swap.comes.label} replaces the {swap.goes.label}." }

fn hint(shift: Shift) -> Text {
  next = shift.with_next() else return "The next one won't go in."
  "One more: {next.carton.label}, {next.air()} air."
}
