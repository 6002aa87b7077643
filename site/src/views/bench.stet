// The packer's bench. The middle of its top is at the origin.
import ../days { swap_on }
import ../game
import ../mood { announce, mood_about, remark }
import ../parcel { Parcel, max_items }
import ../presses
import ./packer_art { Packer }
import ./parcel_art { OpenParcel, SealedCarton, describe }

pub view Bench() {
  live label = if game.shift.open is some(parcel) { describe(parcel) } else { "The bench is empty" }

  // This is only a shortcut for the button below, and like that it acts as the pointer goes down.
  <div
    class="bench"
    role="presentation"
    on.pointerdown={if presses.pointer_counts(event) { game.seal() }}
  >
    <svg viewBox="-80 -135 160 160" role="img" aria-label={@label}>
      <Packer mood={mood_about(game.shift.open)} holding={game.shift.open?.carton}/>
      <path class="legs" d="M-60 8v17M60 8v17"/>
      <rect class="top" x="-76" y="0" width="154" height="12" rx="2"/>
      if game.shift.sealed.last() is some(parcel) {
        <Departure key={game.shift.sealed.size} parcel={parcel}/>
      }
      if game.shift.open is some(parcel) {
        <g class="packing" transform="translate(0 -1.6)"><OpenParcel parcel={parcel}/></g>
        <text class="readout" x="-70" y="6.3">"{parcel.carton.label} · {parcel.air()} air"</text>
        <text class="slip" x="72" y="6.3">"{parcel.items.size} of {max_items} items"</text>
      }
    </svg>
    <p class="remark">
      if game.phase == :ready and game.week is some(week) and swap_on(week.day) is some(swap) {
        {announce(swap)}
      } else {
        {remark(game.shift, gives_hints: game.pace == :training)}
      }
    </p>
  </div>
}

// The parcel that was just sealed slides away, and what it cost floats up. Its layout shows
// until the lid has closed, in case the press came while the pieces were still moving.
view Departure(parcel: Parcel) {
  // A game that comes back after a reload doesn't ship its last parcel again.
  var is_just_sealed = game.phase == :playing

  if not @is_just_sealed { return }
  <g transform="translate(0 -1.6)">
    <g class="departing">
      <OpenParcel parcel={parcel}/>
      <g class="lid"><SealedCarton carton={parcel.carton}/></g>
    </g>
  </g>
  <text class="cost" class.perfect={parcel.air() == 0} x="-48" y="-68">
    if parcel.air() == 0 { "Perfect!" } else { "+{parcel.air()} air" }
  </text>
}
