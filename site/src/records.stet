// The least air that this player has shipped, by number and pace. Orders have one set of Records,
// and weeks another.
import json { Json }

import ./belt { Pace }

pub data Records { least_air: Map<Text, Int> = Map() }
pub Records is Json

fn entry_name(number: Int, pace: Pace) -> Text { "{number} {pace.name}" }

pub fn Records.best(self, number: Int, pace: Pace) -> Int? {
  @least_air.get(entry_name(number, pace))
}

pub fn Records.add(edit self, number: Int, pace: Pace, air: Int) {
  claim @best(number, pace) == min(air, (old self).best(number, pace) else air)

  // No record is ever lost or made worse.
  claim every name, before in old @least_air { @least_air.get(name) is some(now) and now <= before }

  // A score counts only for its own number and pace.
  claim every other_number: Int {
    every other_pace: Pace {
      if other_number != number or other_pace != pace {
        @best(other_number, other_pace) == (old self).best(other_number, other_pace)
      }
    }
  }

  @least_air[entry_name(number, pace)] = min(air, @best(number, pace) else air)
}
