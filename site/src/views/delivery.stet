// The screen that ends a game.
import widgets/tabs

import ../address
import ../game
import ../hindsight { best_parcels }
import ../parcel { Parcel, total_air }
import ../presses { WaitASecondButton }
import ../review { review_for }
import ../sharing
import ./doorstep { Doorstep }
import ./ending { Ending }
import ./evening { Evening }
import ./unboxing { Unboxing }

table Packing | label: Str {
  yours       | "Your boxes"
  best        | "The best possible"
}

pub view Delivery() {
  var packing = Packing.yours
  live best = best_parcels(game.shift.order, game.shift.shelf)
  live shown = if @packing == :yours { game.shift.sealed } else { @best }

  <div class="delivery" class.in-week={game.week is not none}>
    <div class="scene">
      if game.week is some(week) and game.is_week_over { <Ending week={week} today={game.shift}/> }
      <Doorstep key={@packing.name} parcels={@shown}/>
    </div>
    <DeliveryNote
      parcels={game.shift.sealed}
      least_air={total_air(@best)}
      takes_focus={not game.is_week_over}
    />
    if game.week is some(week) {
      <div class="note evening"><Evening week={week} today={game.shift}/></div>
    }
  </div>
  <tabs.Tabs
    id="packings"
    aria-label="Packings"
    items={Packing.all}
    selected={@packing}
    on.select={@packing = value}
  >
    view label(tab) { {tab.label} }
  </tabs.Tabs>
  <tabs.Panel id="packings"><Unboxing parcels={@shown}/></tabs.Panel>
}

view DeliveryNote(parcels: [Parcel], least_air: Int, takes_focus: Bool) {
  live air = total_air(parcels)
  live verdict = review_for(@air - least_air)

  <section class="note">
    // The heading takes the focus, so that a stray press of Space can't start another game.
    <h2 tabindex="-1" autofocus={takes_focus} on.keydown.space.prevent={}>
      "You shipped "
      <strong>{@air}</strong> if @air == 1 { " square of air" } else { " squares of air" }
    </h2>
    <div class="review">
      <p class="stars" role="img" aria-label="{@verdict.stars} out of 5 stars">
        "{"★".repeat(@verdict.stars)}{"☆".repeat(5 - @verdict.stars)}"
      </p>
      <q>{@verdict.words}</q>
    </div>
    <dl>
      <div><dt>"Boxes"</dt><dd>{parcels.size}</dd></div>
      <div><dt>"Perfect fits"</dt><dd>{parcels.count(parcel => parcel.air() == 0)}</dd></div>
      <div><dt>"Least air possible"</dt><dd>{least_air}</dd></div>
    </dl>
    if game.week is none {
      <div class="row">
        <WaitASecondButton class="primary" on.press={address.go_to_new(:order)}>
          "New order"
        </WaitASecondButton>
        <WaitASecondButton on.press={game.start_over()}>"Try it again"</WaitASecondButton>
        <WaitASecondButton on.press={address.go_to_new(:week)}>"Work a week"</WaitASecondButton>
        <button on.click={sharing.copy_result()}>"Copy result"</button>
      </div>
    }
  </section>
}
