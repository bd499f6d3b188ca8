// The clock that everything on the stage moves by.
import ./band
import ./lobby
import ./rehearsal
import ./show
import ./touring

// Someone who has asked for less motion sees none until they start it.
pub var is_paused = Window.matches_media("(prefers-reduced-motion: reduce)")
pub var is_slow = false

live beat_ms = if @is_slow { 1100.0 } else { 600.0 }

// A hidden tab gets no frames, and the show shouldn't go on without its audience.
const longest_frame_ms = 250.0

pub fn toggle_pause() { @is_paused = not @is_paused }
pub fn toggle_slow() { @is_slow = not @is_slow }
pub fn resume() { @is_paused = false }

task keep_time {
  run while not lobby.is_curtain_down and not @is_paused

  var last_frame = await Window.next_frame()
  loop {
    now = await Window.next_frame()
    beats = min(now - last_frame, longest_frame_ms) / @beat_ms
    last_frame = now
    outcomes = match lobby.attraction {
      :acts => show.advance(beats)
      :rehearsal => rehearsal.advance(beats)
      :tour => touring.advance(beats)
    }

    for outcome in outcomes { band.accompany(outcome) }
  }
}
