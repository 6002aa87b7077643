import ./test_helpers/playing { flawless }
import ./test_helpers/saves { old_saved_order, old_saved_week }

fn read_game(text: Str) -> Belt? { json.try_decode<SavedGame>(text)?.resume() }

fn read_week(text: Str) -> Belt? {
  (_, belt) = try json.try_decode<SavedWeek>(text)?.resume()
  belt
}

test "an old game or week opens with \"Take it out\" unspent, and once it's spent, stays so" {
  var belt = each(read_game(old_saved_order), read_week(old_saved_week)) else panic("it opens")
  expect belt.can_take_out()
  belt.take_out()
  expect read_game(json.encode(SavedGame(1, false, belt))) == belt
  expect read_week(json.encode(SavedWeek(Week(1), false, belt))) == belt
}

test "\"Take it out\" can't have been spent if no box stops just short of a Behemoth" {
  cases: List<(List<Int>, Int, Bool)> = [
    ([], 0, false),
    ([], 6, false),
    ([4], 2, false),
    ([5], 0, false),
    ([6], 1, false),
    ([8], 1, false),
    ([5], 1, true),
    ([5, 3], 0, true),
    (flawless, 0, true),
  ]
  (box_sizes, on_bench, is_possible) = each(cases)
  pace = Pace.weekday
  game = SavedGame { order: 1, is_daily: false, pace, box_sizes, on_bench, has_taken_out: true }
  week = SavedWeek {
    week: 1,
    pace,
    earlier_days: [],
    is_morning: false,
    box_sizes,
    on_bench,
    has_taken_out: true,
  }

  expect (game.resume() is not none) == is_possible and (week.resume() is not none) == is_possible
}
