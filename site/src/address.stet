// What the page's address asks for, and the way to a new one. Anything invalid in it is ignored.
import router

import ./assignment { Assignment, Kind }
import ./belt { Pace }
import ./daily
import ./orders
import ./week { read_week_number }

// There are no more weeks than this, and a random order's number is kept as short.
const highest_random_number = 99_999

pub live linked_order = orders.read_number(router.query("order") else "")
pub live linked_week = read_week_number(router.query("week") else "")
pub live linked_pace = Pace.from_name(router.query("pace") else "")

pub live order_number = @linked_order else daily.default_number
pub live wanted = Assignment(@linked_week, @order_number)

pub fn go_to_new(kind: Kind) {
  var next = @wanted
  while next == @wanted {
    next = Assignment { kind, number: 1 + Random.below(highest_random_number) }
  }

  match kind {
    :order => router.push("?order={next.number}")
    :week => router.push("?week={next.number}")
  }
}
