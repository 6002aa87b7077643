// Runs the belt, a frame at a time, for as long as the game is being played.
part of game

// If the browser stalls, the belt stalls with it, so that the player loses no chance to seal.
const longest_frame_ms = 100

task run_belt {
  run while @phase == :playing

  await run_until_over()

  // The last parcel needs a moment to leave the bench.
  await sleep(1200ms)
  @phase = :delivered
}

fn run_until_over() {
  // The belt moves once in a frame, so it can't make up for a stall in many small steps.
  claim before Belt.advance(_, _) {
    after Belt.advance(_, _) returned _ { Window.next_frame called }
  }

  var last_frame = await Window.next_frame()
  while not @belt.shift.is_over() {
    now = await Window.next_frame()
    before = @shift
    @belt.advance((now.round() - last_frame.round()).to_int_clamped(0, longest_frame_ms))
    if @shift != before { save() }
    last_frame = now
  }
}

task pause_when_away {
  loop {
    await Window.wait_for(["blur", "visibilitychange"])
    pause()
  }
}
