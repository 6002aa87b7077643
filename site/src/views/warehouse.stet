// The screen on which the game is played.
import icons { Icon }

import ../address
import ../game
import ../presses { InstantButton }
import ./bench { Bench }
import ./conveyor { Conveyor }
import ./morning { Morning }
import ./pace_picker { PacePicker }
import ./primer { Primer }
import ./rack { Rack }
import ./tea_break { TeaBreak, StartOverQuestion }
import ./unboxing { Unboxing }

pub view Warehouse() {
  <div class="warehouse">
    <Bench/>
    <Rack shelf={game.shift.shelf} in_use={game.shift.open?.carton}/>
    <Conveyor/>
  </div>
  <Controls/>
  if game.phase == :ready {
    if game.week is some(week) {
      <Morning week={week}/>
      <SecondChance/>
    } else {
      <SecondChance/>
      <JobOffer/>
      <Primer/>
    }
  } else {
    <div class="wide-only"><Unboxing parcels={game.shift.sealed} is_small={true}/></div>
  }
  if game.phase == :paused { <TeaBreak/> }
  if game.phase == :asking_to_start_over { <StartOverQuestion/> }
}

view SecondChance() {
  live how_often = if game.week is none { "Once in an order" } else { "Once a day" }

  <div class="offer">
    <TakeOutButton/>
    <p class="muted">"{@how_often}, this lifts out the item that called for the Behemoth."</p>
  </div>
}

view JobOffer() {
  <div class="offer">
    <button on.click={address.go_to_new(:week)}>
      <Icon name={icons.calendar_days}/>"Work a week"
    </button>
    <p class="muted">"Five orders, changing cartons and a job to lose."</p>
  </div>
}

view Controls() {
  <div class="controls" class.under-way={game.phase != :ready}>
    if game.phase == :ready {
      if game.can_choose_pace {
        <PacePicker class="before setting"/>
      } else {
        <p class="before setting muted">
          "The pace is " <strong>{game.pace.label}</strong> " all week."
        </p>
      }
      <button class="primary big" on.click={game.start_belt()}>
        "Start the belt" <Key name="Space"/>
      </button>
      <p class="after setting muted">{pace_picker.describe(game.pace)}</p>
    } else {
      <button class="before" on.click={game.pause()}>
        <Icon name={icons.pause}/>"Pause" <Key name="P"/>
      </button>
      <InstantButton class="primary big" autofocus on.press={game.seal()}>
        "Seal the box" <Key name="Space"/>
      </InstantButton>
      <InstantButton class="after" on.press={game.hurry()}>
        <Icon name={icons.rewind}/>"Hurry" <Key name="←"/>
      </InstantButton>
      <TakeOutButton/>
    }
  </div>
}

// It's never `disabled`, which would cost it the focus, and could hide the start of a press that's
// still held when a Behemoth comes.
view TakeOutButton() {
  <InstantButton class="take-out" aria-disabled={not game.can_take_out} on.press={game.take_out()}>
    if game.belt.has_taken_out {
      "Used"
    } else {
      <Icon name={icons.undo_2}/>"Take it out" <Key name="Backspace"/>
    }
  </InstantButton>
}

view Key(name: Str) {
  <kbd class="wide-only" aria-hidden="true">{name}</kbd>
}
