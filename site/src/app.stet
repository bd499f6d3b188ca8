import ./juggler { Juggler }
import ./performer { Performer }

var madame = Performer([5, 3, 1], 3)

task keep_time {
  var last_frame = await Window.next_frame()
  loop {
    now = await Window.next_frame()
    _ = @madame.advance(min(now - last_frame, 250.0) / 600.0)
    last_frame = now
  }
}

view Page() {
  <svg viewBox="-400 0 800 700" width="800" role="img" aria-label="A juggler">
    <Juggler
      artist={:madame}
      performer={@madame}
      offerings={[:shoe, :turnip, :teapot]}
      has_trails={true}
    />
  </svg>
}
