// The state of the game on this page, and the frame loop that runs it.
import browser
import storage

import ./address
import ./assignment { Assignment }
import ./belt { Belt, Pace }
import ./daily
import ./orders
import ./saved_game { SavedGame, SavedWeek }
import ./shift { Shift }
import ./sound
import ./week { Week }

// If the browser stalls, the belt stalls with it, so that the player loses no chance to seal.
const longest_frame_ms = 100

// `asking` is a pause in which the player has been asked whether to throw the week away.
pub type Phase = ready | playing | paused | asking | delivered

live usual_pace = storage.slot("pace", Pace.weekday)

pub var phase = Phase.ready

// It's none for a single order. In a week, the belt has today's shift.
pub var week = address.linked_week.map(number => Week(number))
pub var belt = new_belt(@usual_pace.value)
tested claim if @week is some(week) { week.is_today(@belt.shift) }

pub live assignment = Assignment(@week?.number, address.order_number)
pub live shift = @belt.shift
pub live pace = @belt.pace
pub live can_choose_pace = @phase == :ready and (@week?.day else :monday) == :monday
pub live can_take_out = @phase == :playing and @belt.can_take_out()
pub live is_week_over = @phase == :delivered and @week?.standing(@shift) is some(:sacked | :kept)

fn new_belt(chosen: Pace) -> Belt {
  Belt(@week?.new_shift() else Shift(orders.items_for(address.order_number), :usual), chosen)
}

pub fn start() {
  if @phase == :ready { daily.note_begun(address.order_number) }
  @phase = :playing
  sound.wake()
  save()
}

pub fn seal() {
  claim after Belt.seal(_) returned _ { save called }

  if @phase != :playing { return }
  @belt.seal()
  save()
}

pub fn take_out() {
  claim after Belt.take_out(_) returned _ { save called }

  if not @can_take_out { return }
  @belt.take_out()
  save()
}

pub fn hurry() {
  if @phase == :playing { @belt.hurry() }
}

pub fn pause() {
  if @phase == :playing and not @shift.is_over() { @phase = :paused }
}

pub fn ask_to_reset() { @phase = :asking }

pub fn keep_week() { @phase = :paused }

pub fn reset() {
  start_afresh(@pace)
  saved_game.erase()
}

fn start_afresh(chosen: Pace) {
  @week = address.linked_week.map(number => Week(number))
  @belt = new_belt(chosen)
  @phase = :ready
}

pub fn next_day() {
  tomorrow = @week?.next_day(@shift) else return
  @belt = Belt(tomorrow.new_shift(), @pace)
  @week = tomorrow
  @phase = :ready
  save()
}

pub fn choose_pace(chosen: Pace) {
  if not @can_choose_pace { return }
  @belt = new_belt(chosen)
  @usual_pace.set(chosen)
}

// The address names a week or an order. The tab's game goes on if it's of that. If not, an order's
// game is dropped, but a week stays saved until another belt starts and is saved in its place.
task follow_address {
  restart on address.linked_week, address.order_number

  if address.linked_week is none { daily.bring_back_unfinished(address.linked_order) }
  is_resumed = if address.linked_week is none { resume_order() } else { resume_week() }
  if is_resumed { return }
  start_afresh(address.linked_pace else @pace)
  saved_game.erase_unless_week()
}

// Back can bring a page out of the browser's cache just as it was left, though the tab's game has
// since moved on or been dropped.
task catch_up_on_return {
  window.on_pageshow(event => if event.persisted { follow_address.restart() })
  await until false
}

fn resume_order() -> Bool {
  saved = saved_game.load<SavedGame>() else return false
  if saved.order != address.order_number { return false }
  @belt = saved.resume() else return false
  @week = none
  daily.note_resumed(saved.order, saved.is_daily)
  @phase = phase_on_return()
  true
}

fn resume_week() -> Bool {
  saved = saved_game.load<SavedWeek>() else return false
  if saved.week != address.linked_week { return false }
  (resumed_week, resumed_belt) = saved.resume() else return false
  @week = resumed_week
  @belt = resumed_belt
  @phase = if saved.is_morning { :ready } else { phase_on_return() }
  true
}

fn phase_on_return() -> Phase {
  if @shift.is_over() { :delivered } else { :paused }
}

fn save() {
  if @week is some(week) {
    saved_game.store(SavedWeek(week, @phase == :ready, @belt))
  } else {
    saved_game.store(SavedGame(address.order_number, daily.is_daily, @belt))
  }
}

task pause_when_away {
  loop {
    await Window.wait_for(["blur", "visibilitychange"])
    pause()
  }
}

fn run_until_over() {
  // The belt moves once in a frame, so it can't make up for a stall in many small steps.
  claim before Belt.advance(_, _) {
    after Belt.advance(_, _) returned _ { Window.next_frame called }
  }

  var last_frame = await Window.next_frame()
  while not @belt.shift.is_over() {
    now = await Window.next_frame()
    before = @shift
    @belt.advance((now.round() - last_frame.round()).to_int_clamped(0, longest_frame_ms))
    if @shift != before { save() }
    last_frame = now
  }
}

task run_belt {
  run while @phase == :playing

  await run_until_over()

  // The last parcel needs a moment to leave the bench.
  await sleep(1200ms)
  @phase = :delivered
}
