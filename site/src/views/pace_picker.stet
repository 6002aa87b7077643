import ../belt { Pace }
import ../game

pub view PacePicker(...div) {
  <div class="segmented" role="group" aria-label="Pace" ...>
    for pace in Pace.all {
      <button aria-pressed={pace == game.pace} on.click={game.choose_pace(pace)}>
        {pace.label}
      </button>
    }
  </div>
}

pub table describe(pace: Pace) -> Str {
  :training     => "A slow belt, and the packer tells you what one more item would do."
  :weekday      => "The belt starts gently, and ends at more than twice the speed."
  :black_friday => "There's no time to count. Go by eye, and hope."
}
