// The ways to make a press and hold it.
import test_tabs { BrowserTab, wait }

pub type Means = mouse | finger | space | enter | bare_click

// Begins a press now, and ends it after this long. A key repeats before it's let go.
pub fn press_for(tab: BrowserTab, button: Str, means: Means, time: Duration) {
  match means {
    :mouse => {
      tab.hover(button)
      tab.pointer_down()
      wait(time)
      tab.pointer_up()
    }

    :finger => {
      tab.finger_down(button, 20.0, 10.0)
      wait(time)
      tab.finger_up()
    }

    :space | :enter => {
      tab.focus(button)
      tab.key_down(means.name)
      wait(time)
      tab.key_repeat(means.name)
      tab.key_up(means.name)
    }

    :bare_click => {
      tab.fire_event(button, "click")
      wait(time)
    }
  }
}
