import ./hindsight { best_parcels }
import ./test_helpers/playing { careless, flawless, flawless_week, just_enough, one_too_many }

fn played(week: Week, box_sizes: [Int]) -> Shift {
  var shift = week.new_shift()
  for size in box_sizes {
    for _ in 0..size { shift.receive() }
    shift.seal()
  }

  shift
}

fn flawless_until(day: Day) -> Week {
  var week = Week(1)
  for box_sizes in flawless_week[..Int(day)] {
    week = week.next_day(played(week, box_sizes)) else panic("a flawless day goes on")
  }

  week
}

fn evening(week: Week, box_sizes: [Int]) -> (Standing, Int) {
  today = played(week, box_sizes)
  (week.standing(today), week.air_left(today))
}

test "a flawless week carries each day's margin over" {
  mornings = Day.all.map(day => flawless_until(day))
  expect mornings.map(week => week.air_left(week.new_shift())) == [83, 129, 163, 189, 206]

  week = mornings[4]
  friday = played(week, flawless_week[4])
  expect week.time_card(friday).map(entry => (entry.granted, entry.shipped, entry.left))
    == [(83, 13, 70), (59, 9, 120), (43, 13, 150), (39, 19, 170), (36, 26, 180)]
  expect week.standing(friday) == :kept and week.total_shipped(friday) == 80
  expect week.next_day(friday) is none
}

test "nobody is sacked until the day is over, or with nothing left" {
  expect evening(Week(1), [8, 8]) == (:at_work, -7)
  expect evening(Week(1), careless) == (:sacked, -109)
  expect evening(Week(1), just_enough) == (:going_on, 0)
  expect evening(Week(1), one_too_many) == (:sacked, -1)
}

test "Friday can be lost, or won carelessly" {
  expect evening(flawless_until(:friday), careless) == (:kept, 10)
  expect evening(flawless_until(:friday), List.filled(36, 1)) == (:sacked, -24)
}

test "only today's finished shift leads to tomorrow, and only once" {
  monday = Week(1)
  expect monday.next_day(played(monday, flawless[..10])) is none
  expect monday.next_day(played(monday, one_too_many)) is none
  tuesday = monday.next_day(played(monday, just_enough)) else panic("nothing is owed")
  expect tuesday.air_left(tuesday.new_shift()) == 59
  expect tuesday.next_day(played(monday, flawless)) is none
}

test "the last week has orders 499,991 to 499,995" {
  expect Day.all.map(day => order_on(99_999, day)) == [499_991, 499_992, 499_993, 499_994, 499_995]
  expect Week(99_999).new_shift().coming[..3].map(item => item.good)
    == [:dartboard, :baguette, :die]
}

test "the best possible keeps the job in any week, with the margins to spare" (number: WeekNumber) {
  var week = Week(number)
  for spare in [70, 120, 150, 170, 180] {
    best = best_parcels(week.new_shift().order, week.day.shelf)
    today = played(week, best.map(parcel => parcel.items.size))
    expect week.air_left(today) == spare
    week = week.next_day(today) else {
      expect spare == 180 and week.standing(today) == :kept
      return
    }
  }
}
