// Five orders in a row, with an allowance of air that carries over from day to day. A Week has what
// was settled by this morning. Today's shift is on the belt, and is passed in where it counts.
import ./days { Day }
import ./hindsight { is_least_air, least_air, there_is_one_least_air }
import ./orders { OrderNumber }
import ./parcel { empty_squares_in, total_air }
import ./shift { Shift }

pub type WeekNumber = Int where 1 <= it <= 99_999

pub fn read_week_number(text: Str) -> WeekNumber? { WeekNumber.of(try text.to_int()) }

fn order_on(number: WeekNumber, day: Day) -> OrderNumber { 5 * number - 4 + Int(day) }

fn grant_on(number: WeekNumber, day: Day) -> Int {
  claim is_grant_on(number, day, result)

  least_air(orders.items_for(order_on(number, day)), day.shelf) + day.margin
}

spec fn is_grant_on(number: WeekNumber, day: Day, grant: Int) -> Bool {
  is_least_air(grant - day.margin, orders.items_for(order_on(number, day)), day.shelf)
}

fn is_shift_on(number: WeekNumber, day: Day, shift: Shift) -> Bool {
  shift.order == orders.items_for(order_on(number, day)) and shift.shelf == day.shelf
}

fn air_shipped(shifts: [Shift]) -> Int {
  claim result == air_in(shifts)

  shifts.sum(shift => total_air(shift.sealed))
}

spec fn air_in(shifts: [Shift]) -> Int { shifts.sum(shift => empty_squares_in(shift.sealed)) }

pub type Week {
  pub readonly number: WeekNumber,
  pub readonly day: Day = :monday,
  // The days before today.
  pub readonly worked: List<Shift> = [],
  // What each morning has granted, including today's.
  grants: List<Int>,
}
  // Each day is counted once, in its turn, with its own order and cartons.
  claim @worked.size == Int(@day) and @grants.size == Int(@day) + 1
  claim every i, shift in @worked { is_shift_on(@number, Day.all[i], shift) and shift.is_over() }
  claim every i, grant in @grants { is_grant_on(@number, Day.all[i], grant) }
  // No week goes on after a sacking.
  claim every days in 0..=@worked.size { air_in(@worked[..days]) <= @grants[..days].sum() }

pub fn Week.new(number: WeekNumber) -> Week {
  claim result.number == number and result.day == :monday

  Week { number, grants: [grant_on(number, :monday)] }
}

// Today's shift, with every item still to come.
pub fn Week.new_shift(self) -> Shift {
  claim @is_today(result) and result.coming == result.order

  Shift(orders.items_for(order_on(@number, @day)), @day.shelf)
}

pub fn Week.is_today(self, shift: Shift) -> Bool { is_shift_on(@number, @day, shift) }

pub fn Week.granted_today(self) -> Int { @grants[Int(@day)] }

pub fn Week.total_shipped(self, today: Shift) -> Int {
  claim result == air_in(@worked) + empty_squares_in(today.sealed)

  air_shipped(@worked) + total_air(today.sealed)
}

// What's been granted, less what's been shipped.
spec fn Week.balance(self, today: Shift) -> Int {
  @grants.sum() - air_in(@worked) - empty_squares_in(today.sealed)
}

pub fn Week.air_left(self, today: Shift) -> Int {
  claim result == @balance(today)

  @grants.sum() - @total_shipped(today)
}

pub type Standing = at_work | going_on | sacked | kept

pub fn Week.standing(self, today: Shift) -> Standing {
  claim (result == :at_work) == not today.is_over()
  claim (result == :sacked) == (today.is_over() and @balance(today) < 0)
  claim (result == :kept) == (today.is_over() and @balance(today) >= 0 and @day == :friday)

  if not today.is_over() { return :at_work }
  if @air_left(today) < 0 { return :sacked }
  if @day == :friday { :kept } else { :going_on }
}

// How a week that's over has ended.
pub fn Week.describe_ending(self, today: Shift) -> Text {
  if @standing(today) == :sacked { return "Sacked on {@day.label}" }
  "Kept the job with {@air_left(today)} air left"
}

spec fn Week.may_go_on(self, today: Shift) -> Bool {
  @is_today(today) and today.is_over() and @balance(today) >= 0 and @day != :friday
}

// The week as it is tomorrow morning. It's none unless this is today's shift, and has earned that.
pub fn Week.next_day(self, today: Shift) -> Week? {
  claim (result is not none) == @may_go_on(today)
  claim if result is some(next) { next.number == @number and next.worked == @worked + [today] }

  if not @is_today(today) or @standing(today) != :going_on { return none }
  day = Day.all[Int(@day) + 1]
  worked = copy @worked + [today]
  grants = copy @grants + [grant_on(@number, day)]
  prove every days in 0..=@grants.size { grants[..days] == @grants[..days] }
  prove air_in(worked[..worked.size]) <= grants[..worked.size].sum()
  Week { number: @number, day, worked, grants }
}

// How many items were in each box, on each day before today.
pub fn Week.box_sizes(self) -> List<List<Int>> { @worked.map(shift => shift.box_sizes()) }

// Today's shift, once it has got this far. It's none if no shift could have.
fn Week.resume_shift(self, box_sizes: [Int], on_bench: Int) -> Shift? {
  claim if result is some(shift) { @is_today(shift) }
  claim every played: Shift {
    if @is_today(played)
        and played.box_sizes() == box_sizes
        and played.items_on_bench() == on_bench {
      result == played
    }
  }

  Shift.resume(orders.items_for(order_on(@number, @day)), @day.shelf, box_sizes, on_bench)
}

// Works these days again, by the same rules. It's none if they couldn't have led to another
// morning.
pub fn Week.resume(number: WeekNumber, box_sizes: [List<Int>]) -> Week? {
  // Whatever has been played comes back just as it was.
  claim every played: Week {
    if played.number == number and played.box_sizes() == box_sizes { result == played }
  }

  var week = Week(number)
  for done, sizes in box_sizes {
    invariant week.number == number and week.worked.size == done
    invariant every played: Week {
      if played.number == number and played.box_sizes() == box_sizes {
        played.worked[..done] == week.worked
      }
    }

    prove every played: Week {
      if played.number == number and played.box_sizes() == box_sizes {
        week.may_go_on(played.worked[done])
          and played.worked[done].box_sizes() == sizes
          and played.worked[done].items_on_bench() == 0
      }
    } by {
      a_day_can_be_worked_again(week, played)
    }

    week = try week.next_day(try week.resume_shift(sizes, 0))
  }

  prove every played: Week {
    if played.number == number and played.box_sizes() == box_sizes { week == played }
  } by {
    same_days_same_week(week, played)
  }

  week
}

proof fn a_day_can_be_worked_again(earlier: Week, later: Week) {
  require earlier.number == later.number, earlier.worked.size < later.worked.size
  require later.worked[..earlier.worked.size] == earlier.worked

  spec today = later.worked[earlier.worked.size]
  claim earlier.may_go_on(today)

  same_mornings_same_grants(earlier, later)
}

proof fn same_days_same_week(one: Week, other: Week) {
  require one.number == other.number, one.worked == other.worked
  claim one == other

  same_mornings_same_grants(one, other)
}

proof fn same_mornings_same_grants(earlier: Week, later: Week) {
  require earlier.number == later.number, earlier.grants.size <= later.grants.size
  claim later.grants[..earlier.grants.size] == earlier.grants

  prove every i in 0..earlier.grants.size { earlier.grants[i] == later.grants[i] } by {
    day = Day.all[i]
    order = orders.items_for(order_on(later.number, day))
    there_is_one_least_air(
      earlier.grants[i] - day.margin,
      later.grants[i] - day.margin,
      order,
      day.shelf,
    )
  }
}

// Whoever reaches a morning, and ships the best possible from then on, is never sacked.
pub proof fn the_job_can_always_be_kept(week: Week, today: Shift) {
  require week.is_today(today),
    is_least_air(empty_squares_in(today.sealed), today.order, today.shelf)
  claim week.balance(today) >= week.day.margin > 0

  grant = week.grants[Int(week.day)]
  there_is_one_least_air(
    grant - week.day.margin,
    empty_squares_in(today.sealed),
    today.order,
    today.shelf,
  )
}

pub data Entry { day: Day, granted: Int, shipped: Int, left: Int }

// A row for each day, up to and including today.
pub fn Week.time_card(self, today: Shift) -> List<Entry> {
  claim result.size == Int(@day) + 1
  claim every i, entry in result {
    entry.day == Day.all[i]
      and is_grant_on(@number, entry.day, entry.granted)
      and entry.shipped == empty_squares_in((@worked + [today])[i].sealed)
      and entry.left
        == (if i == 0 { 0 } else { result[i - 1].left }) + entry.granted - entry.shipped
  }

  claim result[Int(@day)].left == @balance(today)

  shifts = @worked + [today]
  List.filled_by(shifts.size, i => Entry {
    day: Day.all[i],
    granted: @grants[i],
    shipped: total_air(shifts[i].sealed),
    left: @grants[..i + 1].sum() - air_shipped(shifts[..i + 1]),
  })
}
