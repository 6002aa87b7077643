test "an order has two of every good" (number: OrderNumber) {
  items = items_for(number)
  expect items.size == 36
  for good in Good.all { expect items.count(item => item.good == good) == 2 }
}

test "another number gives another shuffle" { expect items_for(1) != items_for(2) }

test "a day's order is numbered by its date" {
  expect number_on(time.Date { year: 2027, month: 1, day: 8 }) == 20270108
}
