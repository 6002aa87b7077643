// An order is two of every good, shuffled. Its number decides the shuffle, so that it can be played
// again or sent to a friend.
import random
import time

import ./goods { Good, Item, numbered }

pub type OrderNumber = Int where 1 <= it <= 99_999_999

pub fn items_for(number: OrderNumber) -> List<Item> {
  claim is_permutation(result.map(item => item.good), Good.all + Good.all)
  claim every i, item in result { item.number == i }

  var goods = Good.all[..] + Good.all
  var shuffler = random.new(number)
  shuffler.shuffle(edit goods)
  numbered(goods)
}

// Everyone gets the same order on the same day.
pub fn number_on(day: time.Date) -> OrderNumber {
  claim never panics

  day.year * 10_000 + day.month * 100 + day.day
}

pub proof fn no_two_days_share_a_number(one: time.Date, other: time.Date) {
  claim (number_on(one) == number_on(other)) == (one == other)
}

// A link that's been shared leads back to the same order.
pub proof fn a_number_reads_back(number: OrderNumber) { claim read_number("{number}") == number }

pub fn read_number(text: Str) -> OrderNumber? { OrderNumber.of(try text.to_int()) }
