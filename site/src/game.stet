// The state of the game on this page, and the player's moves. The page changes that state by itself
// only in these two parts.
part game/frame_loop, game/resuming

import browser
import storage

import ./address
import ./assignment { Assignment }
import ./belt { Belt, Pace }
import ./daily
import ./orders
import ./saved_game { SavedGame, SavedWeek }
import ./shift { Shift }
import ./speaker
import ./week { Week }

// Only a week's pause leads to a question.
pub type Phase = ready | playing | paused | asking_to_start_over | delivered

live usual_pace = storage.slot("pace", Pace.weekday)

pub var phase = Phase.ready

// It's none for a single order. In a week, the belt has today's shift.
pub var week = address.linked_week.map(number => Week(number))
pub var belt = new_belt(@usual_pace.value)
tested claim if @week is some(week) { week.is_today(@belt.shift) }

pub live assignment = Assignment(@week?.number, address.order_number)
pub live shift = @belt.shift
pub live pace = @belt.pace
pub live can_choose_pace = @phase == :ready and (@week?.day else :monday) == :monday
pub live can_take_out = @phase == :playing and @belt.can_take_out()
pub live is_week_over = @phase == :delivered and @week?.standing(@shift) is some(:sacked | :kept)

pub fn choose_pace(chosen: Pace) {
  if not @can_choose_pace { return }
  @belt = new_belt(chosen)
  @usual_pace.set(chosen)
}

pub fn start_belt() {
  daily.note_begun(address.order_number)
  get_to_work()
}

pub fn seal() {
  claim after Belt.seal(_) returned _ { save called }

  if @phase != :playing { return }
  @belt.seal()
  save()
}

pub fn take_out() {
  claim after Belt.take_out(_) returned _ { save called }

  if not @can_take_out { return }
  @belt.take_out()
  save()
}

pub fn hurry() {
  if @phase == :playing { @belt.hurry() }
}

pub fn pause() {
  if @phase == :playing and not @shift.is_over() { @phase = :paused }
}

pub fn end_pause() { get_to_work() }

pub fn ask_to_start_over() { @phase = :asking_to_start_over }

pub fn decline_to_start_over() { @phase = :paused }

pub fn start_over() {
  set_up(@pace)
  saved_game.erase()
}

pub fn next_day() {
  tomorrow = @week?.next_day(@shift) else return
  @belt = Belt(tomorrow.new_shift(), @pace)
  @week = tomorrow
  @phase = :ready
  save()
}

fn get_to_work() {
  @phase = :playing
  speaker.wake()
  save()
}

// The start screen of the order or the week that the address asks for.
fn set_up(chosen: Pace) {
  @week = address.linked_week.map(number => Week(number))
  @belt = new_belt(chosen)
  @phase = :ready
}

fn new_belt(chosen: Pace) -> Belt {
  Belt(@week?.new_shift() else Shift(orders.items_for(address.order_number), :usual), chosen)
}

fn save() {
  if @week is some(week) {
    saved_game.store(SavedWeek(week, @phase == :ready, @belt))
  } else {
    saved_game.store(SavedGame(address.order_number, daily.is_daily, @belt))
  }
}
