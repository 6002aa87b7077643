// Five orders in a row, with an allowance of air that carries over from day to day. A Week has what
// was settled by this morning. Today's shift is on the belt, and is passed in where it counts.
import fields

import ./days { Day }
import ./hindsight { best_parcels }
import ./orders { OrderNumber }
import ./parcel { total_air }
import ./shift { Shift }

pub type WeekNumber = Int where 1 <= it <= 99_999

pub fn read_week_number(text: Str) -> WeekNumber? { WeekNumber.of(try text.to_int()) }

fn order_on(number: WeekNumber, day: Day) -> OrderNumber { 5 * number - 4 + Int(day) }

fn grant_on(number: WeekNumber, day: Day) -> Int {
  total_air(best_parcels(orders.items_for(order_on(number, day)), day.shelf)) + day.margin
}

fn is_shift_on(number: WeekNumber, day: Day, shift: Shift) -> Bool {
  shift.order == orders.items_for(order_on(number, day)) and shift.shelf == day.shelf
}

fn air_shipped(shifts: [Shift]) -> Int { shifts.sum(shift => total_air(shift.sealed)) }

pub type Week {
  pub readonly number: WeekNumber,
  pub readonly day: Day = :monday,
  // The days before today.
  pub readonly worked: List<Shift> = [],
  // What each morning has granted, including today's.
  grants: List<Int>,
}
  // Each day is counted once, in its turn, with its own order and cartons.
  claim @worked.size == Int(@day) and @grants.size == Int(@day) + 1
  claim every i, shift in @worked { is_shift_on(@number, Day.all[i], shift) and shift.is_over() }
  claim every i, grant in @grants { grant == grant_on(@number, Day.all[i]) }
  // No week goes on after a sacking.
  claim every days in 0..=@worked.size { air_shipped(@worked[..days]) <= @grants[..days].sum() }

pub fn Week.new(number: WeekNumber) -> Week {
  claim result.number == number and result.day == :monday

  Week { number, grants: [grant_on(number, :monday)] }
}

// Today's shift, with every item still to come.
pub fn Week.new_shift(self) -> Shift {
  claim @is_today(result) and result.coming == result.order

  Shift(orders.items_for(order_on(@number, @day)), @day.shelf)
}

pub fn Week.is_today(self, shift: Shift) -> Bool { is_shift_on(@number, @day, shift) }

pub fn Week.granted_today(self) -> Int { @grants[Int(@day)] }

pub fn Week.total_shipped(self, today: Shift) -> Int { air_shipped(@worked + [today]) }

pub fn Week.air_left(self, today: Shift) -> Int {
  claim result
    == Day.all[..Int(@day) + 1].sum(day => grant_on(@number, day))
      - @worked.sum(shift => total_air(shift.sealed))
      - total_air(today.sealed)

  @grants.sum() - @total_shipped(today)
}

pub type Standing = at_work | going_on | sacked | kept

pub fn Week.standing(self, today: Shift) -> Standing {
  claim (result == :at_work) == not today.is_over()
  claim (result == :sacked) == (today.is_over() and @air_left(today) < 0)
  claim (result == :kept) == (today.is_over() and @air_left(today) >= 0 and @day == :friday)

  if not today.is_over() { return :at_work }
  if @air_left(today) < 0 { return :sacked }
  if @day == :friday { :kept } else { :going_on }
}

// The week as it is tomorrow morning. It's none unless this is today's shift, and has earned that.
pub fn Week.next_day(self, today: Shift) -> Week? {
  claim (result is not none) == (@is_today(today) and @standing(today) == :going_on)
  claim if result is some(next) { next.number == @number and next.worked == @worked + [today] }

  if not @is_today(today) or @standing(today) != :going_on { return none }
  day = Day.all[Int(@day) + 1]
  Week {
    number: @number,
    day,
    worked: copy @worked + [today],
    grants: copy @grants + [grant_on(@number, day)],
  }
}

// How many items were in each box, on each day before today.
pub fn Week.box_sizes(self) -> List<List<Int>> { @worked.map(shift => shift.box_sizes()) }

// Today's shift, once it has got this far. It's none if no shift could have.
pub fn Week.resume_shift(self, box_sizes: [Int], on_bench: Int) -> Shift? {
  claim if result is some(shift) { @is_today(shift) }

  Shift.resume(orders.items_for(order_on(@number, @day)), @day.shelf, box_sizes, on_bench)
}

// Works these days again, by the same rules. It's none if they couldn't have led to another
// morning.
pub fn Week.resume(number: WeekNumber, box_sizes: [List<Int>]) -> Week? {
  // Whatever has been played comes back just as it was.
  claim every played: Week {
    if played.number == number and played.box_sizes() == box_sizes { result == played }
  }

  var week = Week(number)
  for sizes in box_sizes { week = try week.next_day(try week.resume_shift(sizes, 0)) }
  week
}

// Whoever reaches a morning, and ships the best possible from then on, is never sacked.
pub proof fn the_job_can_always_be_kept(week: Week, today: Shift) {
  require week.is_today(today), today.sealed == best_parcels(today.order, today.shelf)
  claim week.air_left(today) >= week.day.margin
  claim week.standing(today) is :going_on | :kept
}

pub data Entry { day: Day, granted: Int, shipped: Int, left: Int }
pub Entry is fields.Fields

// A row for each day, up to and including today.
pub fn Week.time_card(self, today: Shift) -> List<Entry> {
  claim result.size == Int(@day) + 1
  claim every i, entry in result {
    entry.day == Day.all[i]
      and entry.granted == grant_on(@number, entry.day)
      and entry.shipped == total_air((@worked + [today])[i].sealed)
      and entry.left
        == (if i == 0 { 0 } else { result[i - 1].left }) + entry.granted - entry.shipped
  }

  claim result[Int(@day)].left == @air_left(today)

  shifts = @worked + [today]
  List.filled_by(shifts.size, i => Entry {
    day: Day.all[i],
    granted: @grants[i],
    shipped: total_air(shifts[i].sealed),
    left: @grants[..i + 1].sum() - air_shipped(shifts[..i + 1]),
  })
}
