// An order is two of every good, shuffled. Its number decides the shuffle, so that it can be played
// again or sent to a friend.
import random
import time

import ./goods { Good, Item, numbered }

pub type OrderNumber = Int where 1 <= it <= 99_999_999

pub fn items_for(number: OrderNumber) -> List<Item> {
  var goods = Good.all[..] + Good.all
  var shuffler = random.new(number)
  shuffler.shuffle(edit goods)
  numbered(goods)
}

// Everyone gets the same order on the same day.
pub fn number_on(day: time.Date) -> OrderNumber { day.year * 10_000 + day.month * 100 + day.day }

pub fn read_number(text: Str) -> OrderNumber? { OrderNumber.of(try text.to_int()) }
