// The screen that ends a game.
import widgets/tabs

import ../game
import ../hindsight { best_parcels }
import ../parcel { Parcel, total_air }
import ../presses
import ../review { review_for }
import ../sharing
import ./doorstep { Doorstep }
import ./unboxing { Unboxing }

const late_press_ms = 1000.0

table Packing | label: Str {
  yours       | "Your boxes"
  best        | "The best possible"
}

pub view Delivery() {
  var packing = Packing.yours
  live best = best_parcels(game.shift.order, game.shift.shelf)
  live shown = if @packing == :yours { game.shift.sealed } else { @best }

  <div class="delivery">
    <Doorstep key={@packing.name} parcels={@shown}/>
    <DeliveryNote parcels={game.shift.sealed} least_air={total_air(@best)}/>
  </div>
  <tabs.Tabs
    id="packings"
    aria-label="Packings"
    items={Packing.all}
    selected={@packing}
    on.select={@packing = value}
  >
    view label(tab) { {tab.label} }
  </tabs.Tabs>
  <tabs.Panel id="packings"><Unboxing parcels={@shown}/></tabs.Panel>
}

view DeliveryNote(parcels: [Parcel], least_air: Int) {
  live air = total_air(parcels)
  live verdict = review_for(@air - least_air)

  <section class="note">
    // The heading takes the focus, so that a late press of Space can't start another game.
    <h2 tabindex="-1" autofocus on.keydown.space.prevent={}>
      "You shipped "
      <strong>{@air}</strong> if @air == 1 { " square of air" } else { " squares of air" }
    </h2>
    <div class="review">
      <p class="stars" role="img" aria-label="{@verdict.stars} out of 5 stars">
        "{"★".repeat(@verdict.stars)}{"☆".repeat(5 - @verdict.stars)}"
      </p>
      <q>{@verdict.words}</q>
    </div>
    <dl>
      <div><dt>"Boxes"</dt><dd>{parcels.size}</dd></div>
      <div><dt>"Perfect fits"</dt><dd>{parcels.count(parcel => parcel.air() == 0)}</dd></div>
      <div><dt>"Least air possible"</dt><dd>{least_air}</dd></div>
    </dl>
    <div class="row">
      <LeaveButton class="primary" on.press={game.go_to_new_order()}>"New order"</LeaveButton>
      <LeaveButton on.press={game.reset()}>"Try it again"</LeaveButton>
      <button on.click={sharing.copy_result()}>"Copy result"</button>
    </div>
  </section>
}

// A button that throws the pile away. It can appear where the red button was, so it ignores a press
// that began before it had been showing for a second.
view LeaveButton(children: view(), on.press, ...button) {
  var shown_at: F64? = none

  task note_first_frame { @shown_at = await Window.next_frame() }

  fn is_too_soon(time: F64) -> Bool { time < (@shown_at else return true) + late_press_ms }

  // Space clicks as it's let go, so it has to be stopped as it goes down, and as it repeats.
  <button
    on.keydown={
      if event.key == " " and (event.repeat or is_too_soon(event.time_stamp)) {
        event.prevent_default()
      }
    }
    on.click={
      if not is_too_soon(presses.pointer_down_time(event) else event.time_stamp) { on.press() }
    }
    ...
  >
    children()
  </button>
}
