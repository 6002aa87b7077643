// What's left of a week's allowance, wherever it's shown.

pub view AirLeft(air: Int) {
  <span class="air-left" class.overdrawn={air < 0}>
    if air < 0 { "−{-air}" } else { "{air}" }
  </span>
}
