// What a tab keeps of its game, to get it back after a reload. The items follow from the order's
// number, and the layouts from the items, so it only has to say where the seals came.
import json { Json }

import ./belt { Belt, Pace }
import ./orders { OrderNumber }
import ./shift { Shift }

const storage_key = "game"

pub data SavedGame {
  order: OrderNumber,
  // It's the order that its page gave for the address with no number.
  is_daily: Bool,
  pace: Pace,
  box_sizes: List<Int>,
  on_bench: Int,
}

pub SavedGame is Json { is_saved = true }

pub fn SavedGame.new(order: OrderNumber, is_daily: Bool, belt: Belt) -> SavedGame {
  SavedGame {
    order,
    is_daily,
    pace: belt.pace,
    box_sizes: belt.shift.box_sizes(),
    on_bench: belt.shift.items_on_bench(),
  }
}

// It's none if no play of the order could have come to this.
pub fn SavedGame.belt(self) -> Belt? {
  claim never panics except ["deep recursion"]

  Belt.resume(try Shift.resume(orders.items_for(@order), :usual, @box_sizes, @on_bench), @pace)
}

// No item is lost, repeated or moved, no seal is taken back, and every layout is as it was.
pub proof fn a_game_reads_back(order: OrderNumber, is_daily: Bool, played: Belt) {
  require played.shift.order == orders.items_for(order), played.shift.shelf == :usual
  claim json.try_decode<SavedGame>(json.encode(SavedGame(order, is_daily, played))) is some(saved)
    and saved.order == order
    and saved.is_daily == is_daily
    and saved.belt() is some(resumed)
    and resumed.shift == played.shift
    and resumed.pace == played.pace
}

// A save that fails takes the one before with it, which would bring back an earlier moment.
pub fn store(saved: SavedGame) {
  if not Storage.set(:session, storage_key, json.encode(saved)) { erase() }
}

pub fn erase() { _ = Storage.set(:session, storage_key, none) }

pub fn load() -> SavedGame? {
  text = try Storage.get(:session, storage_key)

  // A browser that refuses every change may have refused to erase this when it went out of date.
  if not Storage.set(:session, storage_key, text) { return none }
  json.try_decode<SavedGame>(text)
}
