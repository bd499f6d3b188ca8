// A chart of a performance, in which each arc runs from a throw to the beat where it comes down.
import ./pattern { Height, Row }
import ./performance { Outcome, Performance }
import ./performer { Performer }

const beats_shown = 12
const beat_width = 28
const beats_after_trouble = 2

fn outcomes_of(throws: Row, object_count: Height, beats: Int) -> List<Outcome> {
  var performance = Performance(throws, object_count)
  List.filled_by(beats, _ => performance.step())
}

// The chart begins at the first beat, unless it has to move along to show the trouble.
fn first_shown(performer: Performer) -> Int {
  trouble = performer.trouble else return 0
  max(trouble.beat() + 1 + beats_after_trouble - beats_shown, 0)
}

fn arc_path(beat: Int, height: Height) -> Text {
  span = height * beat_width
  "M {beat * beat_width} 0 q {span / 2} {-10 - 18 * height} {span} 0"
}

pub view Timeline(performer: Performer) {
  live first = first_shown(performer)
  live throws = performer.performance.throws
  live object_count = performer.performance.objects.size
  live outcomes = outcomes_of(@throws, @object_count, @first + beats_shown)

  <svg
    class="timeline"
    viewBox="{@first * beat_width - 20} -78 {beats_shown * beat_width + 12} 108"
    role="img"
    aria-label="Where each of Wilf’s throws comes down"
  >
    <path class="now" d="M {(performer.time * F64(beat_width)).to_fixed(1)} -78 v 108"/>
    for beat, outcome in @outcomes key beat {
      if outcome is :threw(height) {
        <path class="flight height-{height}" d={arc_path(beat, height)}/>
      }
    }
    for beat in @first..@outcomes.size {
      <g class="beat-{beat + 1}" transform="translate({beat * beat_width} 0)">
        <Mark outcome={@outcomes[beat]}/>
        <text class="count" y="20">{beat + 1}</text>
      </g>
    }
  </svg>
}

view Mark(outcome: Outcome) {
  match outcome {
    :threw(height) => <circle class="height-{height}" r="4"/>
    :rested => <circle class="height-0" r="2"/>
    :empty_handed => <g class="gap"><circle r="8"/><text>"?"</text></g>
    :collided(_) | :dropped(_) => <g class="fall"><circle r="9"/><text>"×"</text></g>
  }
}
