// The ways to make a press and hold it.
import test_tabs { BrowserTab, wait }

pub type Means =
  | mouse
  | finger
  // The target is given the focus first.
  | key_on_target(Text)
  // The focus is left where it is.
  | key(Text)
  // A click that no pointer made, as a screen reader may send.
  | bare_click

pub const pointers: List<Means> = [:mouse, :finger]

pub const ways_to_press: List<Means> = [
  :mouse, :finger, :key_on_target("space"), :key_on_target("enter"), :bare_click,
]

// In pixels, from the window's top left corner.
pub data Spot { x: F64, y: F64 }

// A pointer goes down at the spot if there is one, and otherwise somewhere on the target.
pub fn begin_press(tab: BrowserTab, target: Str, means: Means, at: Spot? = none) {
  match means {
    :mouse => {
      if at is some(spot) {
        (x, y) = place_in(tab, target, spot)
        tab.point_at(target, x, y)
      } else {
        tab.hover(target)
      }

      tab.pointer_down()
    }

    :finger => {
      (x, y) = if at is some(spot) { place_in(tab, target, spot) } else { (20.0, 10.0) }
      tab.finger_down(target, x, y)
    }

    :key_on_target(name) => {
      tab.focus(target)
      tab.key_down(name)
    }

    :key(name) => tab.key_down(name)
    :bare_click => tab.fire_event(target, "click")
  }
}

fn place_in(tab: BrowserTab, target: Str, spot: Spot) -> (F64, F64) {
  box = tab.bounding_box(target)
  (spot.x - box.x, spot.y - box.y)
}

// A key repeats before it's let go.
pub fn end_press(tab: BrowserTab, means: Means) {
  match means {
    :mouse => tab.pointer_up()
    :finger => tab.finger_up()
    :key_on_target(name) | :key(name) => {
      tab.key_repeat(name)
      tab.key_up(name)
    }

    :bare_click => {}
  }
}

pub fn press(
  tab: BrowserTab,
  target: Str,
  means: Means,
  at: Spot? = none,
  held_for: Duration = 0s,
) {
  begin_press(tab, target, means, at: at)
  wait(held_for)
  end_press(tab, means)
}
