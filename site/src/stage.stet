// The stage, with whoever is performing on it.
import ./juggler { Call, Juggler, Placard }
import ./performer { Performer }
import ./props { Prop }
import ./rehearsal
import ./roses { ThrownRoses }
import ./round { Phase }
import ./scenery { Audience, Backdrop, Curtain, HeightLines, Proscenium, Spotlight }
import ./show
import ./tempo

pub view Stage() {
  live phase: Phase? = if rehearsal.is_open { none } else { show.round.phase }

  <Theater is_curtain_down={@phase == :recalling} is_cheering={@phase == :solved}>
    if rehearsal.is_open {
      <Understudy performer={rehearsal.wilf} offerings={Prop.all}/>
    } else {
      <Cast key={show.round.act}/>
    }
    if @phase == :solved { <ThrownRoses count={show.round.prize}/> }
  </Theater>
}

view Theater(is_curtain_down: Bool, is_cheering: Bool, children: view()) {
  <svg
    class="stage"
    class.paused={tempo.is_paused}
    viewBox="-400 0 800 700"
    role="img"
    aria-label={if is_curtain_down { "The curtain is down" } else { "Juggling on the stage" }}
  >
    <Backdrop/>
    <HeightLines/>
    <Audience is_cheering={is_cheering}/>
    <g class="cast">children()</g>
    <Curtain is_down={is_curtain_down}/>
    <Proscenium/>
  </svg>
}

// This is a little longer than the transition in scenery.css.
const curtain_fall = 600ms

// The act's cast leaves once the curtain has hidden it. Coming back to the act doesn't bring it on
// again, or the player would get a free peek while the curtain fell.
view Cast() {
  live is_curtain_down = show.round.phase == :recalling
  var has_left = @is_curtain_down

  task leave {
    restart on @is_curtain_down

    if @is_curtain_down { await sleep(curtain_fall) }
    @has_left = @is_curtain_down
  }

  if @has_left { return }
  if show.wilf is some(wilf) { <Duet wilf={wilf}/> } else { <Solo/> }
}

view Solo() {
  live help = show.round.act.help

  <Spotlight/>
  <Juggler
    artist={:madame}
    performer={show.madame}
    offerings={show.round.offerings}
    has_trails={@help != :bare}
  />
  if @help == :called { <Call performer={show.madame}/> }
}

view Duet(wilf: Performer) {
  live is_secret = not show.round.is_over()

  <g transform="translate(-158 0)">
    <Spotlight/>
    <Juggler
      artist={:madame}
      performer={show.madame}
      offerings={show.round.offerings}
      has_trails={not @is_secret or show.round.act.help != :bare}
    />
    <Placard artist={:madame} performer={show.madame} is_secret={@is_secret}/>
  </g>
  <g transform="translate(158 0)">
    <Understudy performer={wilf} offerings={show.round.offerings}/>
  </g>
}

view Understudy(performer: Performer, offerings: [Prop]) {
  <Spotlight/>
  <Juggler artist={:wilf} performer={performer} offerings={offerings} has_trails={true}/>
  <Placard artist={:wilf} performer={performer}/>
}
