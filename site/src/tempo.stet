// The clock that everything on the stage moves by.
import ./rehearsal
import ./show

const beat_ms = 600.0

// A hidden tab gets no frames, and the show shouldn't go on without its audience.
const longest_frame_ms = 250.0

task keep_time {
  run while rehearsal.is_open or show.round.phase != :recalling

  var last_frame = await Window.next_frame()
  loop {
    now = await Window.next_frame()
    beats = min(now - last_frame, longest_frame_ms) / beat_ms
    if rehearsal.is_open { rehearsal.advance(beats) } else { show.advance(beats) }
    last_frame = now
  }
}
