// The clock that everything on the stage moves by.
import ./show

const beat_ms = 600.0

// A hidden tab gets no frames, and the show shouldn't go on without its audience.
const longest_frame_ms = 250.0

task keep_time {
  run while show.round.phase != :recalling

  var last_frame = await Window.next_frame()
  loop {
    now = await Window.next_frame()
    show.advance(min(now - last_frame, longest_frame_ms) / beat_ms)
    last_frame = now
  }
}
