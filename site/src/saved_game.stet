// What a tab keeps of its game, to get it back after a reload. A tab has one game, so an order and
// a week are kept under the same key. Each has the fields of a belt's Progress among its own, since
// that's the form in which browsers already hold them.
import json { Json }

import ./assignment { Assignment }
import ./belt { Belt, Pace, Progress }
import ./orders { OrderNumber }
import ./shift { Shift }
import ./week { Week, WeekNumber }

const storage_key = "game"

pub data SavedGame {
  order: OrderNumber,
  // daily.stet says which games are.
  is_daily: Bool,
  pace: Pace,
  box_sizes: List<Int>,
  on_bench: Int,
  has_taken_out: Bool = false,
}

pub SavedGame is Json { is_saved = true }

pub fn SavedGame.new(order: OrderNumber, is_daily: Bool, belt: Belt) -> SavedGame {
  Progress { pace, box_sizes, on_bench, has_taken_out } = belt.progress()
  SavedGame { order, is_daily, pace, box_sizes, on_bench, has_taken_out }
}

// It's none if no play of the order could have come to this.
pub fn SavedGame.resume(self) -> Belt? {
  claim never panics except ["deep recursion"]

  SavedGame { pace, box_sizes, on_bench, has_taken_out, .. } = self
  progress = Progress { pace, box_sizes, on_bench, has_taken_out }
  Belt.resume(orders.items_for(@order), :usual, progress)
}

// No item is lost, repeated or moved, no seal is taken back, and every layout is as it was. Nor
// does a reload spend "Take it out", or give it back.
pub proof fn a_game_reads_back(order: OrderNumber, is_daily: Bool, played: Belt) {
  require played.shift.order == orders.items_for(order), played.shift.shelf == :usual
  claim json.try_decode<SavedGame>(json.encode(SavedGame(order, is_daily, played))) is some(saved)
    and saved.order == order
    and saved.is_daily == is_daily
    and saved.resume() is some(resumed)
    and resumed.shift == played.shift
    and resumed.pace == played.pace
    and resumed.has_taken_out == played.has_taken_out
}

// The allowance isn't saved. It's worked out again from the boxes, so no day can count twice.
pub data SavedWeek {
  week: WeekNumber,
  pace: Pace,
  // The sizes of the boxes on each day before today.
  earlier_days: List<List<Int>>,
  // Today's belt hasn't been started.
  is_morning: Bool,
  box_sizes: List<Int>,
  on_bench: Int,
  // This is today's. An earlier day's makes no difference.
  has_taken_out: Bool = false,
}

pub SavedWeek is Json { is_saved = true }

pub fn SavedWeek.new(week: Week, is_morning: Bool, belt: Belt) -> SavedWeek {
  Progress { pace, box_sizes, on_bench, has_taken_out } = belt.progress()
  earlier_days = week.box_sizes()
  SavedWeek {
    week: week.number,
    pace,
    earlier_days,
    is_morning,
    box_sizes,
    on_bench,
    has_taken_out,
  }
}

// It's none if no play of the week could have come to this.
pub fn SavedWeek.resume(self) -> (Week, Belt)? {
  claim if result is some((week, belt)) { week.is_today(belt.shift) }

  if @is_morning and (not @box_sizes.is_empty() or @on_bench != 0) { return none }
  week = try Week.resume(@week, @earlier_days)
  SavedWeek { pace, box_sizes, on_bench, has_taken_out, .. } = self
  progress = Progress { pace, box_sizes, on_bench, has_taken_out }
  (week, try Belt.resume(week.new_shift().order, week.day.shelf, progress))
}

// The same goes for every day of a week, and so for its time card and the air that's left.
pub proof fn a_week_reads_back(week: Week, is_morning: Bool, played: Belt) {
  require week.is_today(played.shift)
  require if is_morning { played.shift.sealed.is_empty() and played.shift.open is none }
  claim json.try_decode<SavedWeek>(json.encode(SavedWeek(week, is_morning, played))) is some(saved)
    and saved.week == week.number
    and saved.is_morning == is_morning
    and saved.resume() is some((resumed_week, resumed))
    and resumed_week == week
    and resumed.shift == played.shift
    and resumed.pace == played.pace
    and resumed.has_taken_out == played.has_taken_out
}

// A save that fails takes the one before with it, which would bring back an earlier moment.
pub fn store<Saved: Json>(saved: Saved) {
  if not Storage.set(:session, storage_key, json.encode(saved)) { erase() }
}

pub fn erase() { _ = Storage.set(:session, storage_key, none) }

pub fn erase_unless_week() {
  claim before erase() {
    any Storage.get(_, _) returned found {
      found is some(text) and json.try_decode<SavedWeek>(text) is none
    }
  }

  text = Storage.get(:session, storage_key) else return
  if json.try_decode<SavedWeek>(text) is none { erase() }
}

// It's none if the tab has no game of that kind.
pub fn load<Saved: Json + Owned>() -> Saved? {
  text = try Storage.get(:session, storage_key)

  // A browser that refuses every change may have refused to erase this when it went out of date.
  if not Storage.set(:session, storage_key, text) { return none }
  json.try_decode<Saved>(text)
}

// An order's game or a week, as it comes back.
pub data Resumed {
  week: Week? = none,
  belt: Belt,
  is_morning: Bool = false,
  is_daily: Bool = false,
}

// It's none unless the tab's game is the one that's wanted, and some play could have come to it.
pub fn resume(wanted: Assignment) -> Resumed? {
  match wanted.kind {
    :order => {
      saved = try load<SavedGame>()
      if saved.order != wanted.number { return none }
      Resumed { belt: try saved.resume(), is_daily: saved.is_daily }
    }

    :week => {
      saved = try load<SavedWeek>()
      if saved.week != wanted.number { return none }
      (week, belt) = try saved.resume()
      Resumed { week, belt, is_morning: saved.is_morning }
    }
  }
}
