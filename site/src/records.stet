// The least air that this player has shipped, for each order at each pace. Weeks have Records of
// their own, in which a week's number takes the place of an order's.
import json { Json }

import ./belt { Pace }

pub data Records { least_air: Map<Text, Int> = Map() }
pub Records is Json

fn entry_name(order: Int, pace: Pace) -> Text { "{order} {pace.name}" }

pub fn Records.best(self, order: Int, pace: Pace) -> Int? {
  @least_air.get(entry_name(order, pace))
}

pub fn Records.add(edit self, order: Int, pace: Pace, air: Int) {
  claim @best(order, pace) == min(air, (old self).best(order, pace) else air)

  // No record is ever lost or made worse.
  claim every name, before in old @least_air { @least_air.get(name) is some(now) and now <= before }

  // A score counts only for its own order and pace.
  claim every other_order: Int {
    every other_pace: Pace {
      if other_order != order or other_pace != pace {
        @best(other_order, other_pace) == (old self).best(other_order, other_pace)
      }
    }
  }

  @least_air[entry_name(order, pace)] = min(air, @best(order, pace) else air)
}
