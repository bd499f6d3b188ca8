// The stage, with whoever is performing on it.
import ./cast { Cast }
import ./celebration { Celebration }
import ./help { Help }
import ./juggler { Call, Juggler, Placard }
import ./lobby
import ./performer { Performer }
import ./props { Prop }
import ./rehearsal
import ./roses { ThrownRoses }
import ./scene { Scene }
import ./scenery { Audience, Backdrop, Curtain, HeightLines, Proscenium, Spotlight }
import ./show
import ./tempo
import ./touring

pub view Stage() {
  <Theater is_curtain_down={lobby.is_curtain_down} is_cheering={lobby.scene == :bravo}>
    match lobby.attraction {
      :acts => {
        <Performers
          key={show.round.act}
          scene={show.scene}
          help={show.round.act.help}
          offerings={show.round.offerings}
          cast={show.cast}
        />
        if show.scene == :bravo { <ThrownRoses count={show.round.prize}/> }
      }
      :rehearsal => <Understudy performer={rehearsal.wilf} offerings={Prop.all}/>
      :tour => {
        if touring.tour.is_triumph() { <Celebration time={touring.cast.madame.time}/> }
        <Performers
          scene={touring.scene}
          help={touring.tour.town.leg.help}
          offerings={touring.tour.offerings}
          cast={touring.cast}
        />
      }
    }
  </Theater>
}

view Theater(is_curtain_down: Bool, is_cheering: Bool, children: view()) {
  <svg
    class="stage"
    class.paused={tempo.is_paused}
    viewBox="-400 0 800 700"
    role="img"
    aria-label={if is_curtain_down { "The curtain is down" } else { "Juggling on the stage" }}
  >
    <Backdrop/>
    <HeightLines/>
    <Audience is_cheering={is_cheering}/>
    <g class="cast">children()</g>
    <Curtain is_down={is_curtain_down}/>
    <Proscenium/>
  </svg>
}

// This is a little longer than the transition in scenery.css.
const curtain_fall = 600ms

// The cast leaves once the curtain has hidden it. Coming back to the round doesn't bring it on
// again, or the player would get a free peek while the curtain fell.
view Performers(scene: Scene, help: Help, offerings: [Prop], cast: Cast) {
  var has_left = lobby.is_curtain_down

  task leave {
    restart on lobby.is_curtain_down

    if lobby.is_curtain_down { await sleep(curtain_fall) }
    @has_left = lobby.is_curtain_down
  }

  if @has_left { return }
  if cast.wilf is some(wilf) {
    <Duet
      madame={cast.madame}
      wilf={wilf}
      offerings={offerings}
      help={help}
      is_secret={not scene.tells_her_pattern()}
    />
  } else {
    <Solo madame={cast.madame} offerings={offerings} help={help}/>
  }
}

view Solo(madame: Performer, offerings: [Prop], help: Help) {
  <Spotlight/>
  <Juggler artist={:madame} performer={madame} offerings={offerings} has_trails={help != :bare}/>
  if help == :called { <Call performer={madame}/> }
}

view Duet(madame: Performer, wilf: Performer, offerings: [Prop], help: Help, is_secret: Bool) {
  <g transform="translate(-158 0)">
    <Spotlight/>
    <Juggler
      artist={:madame}
      performer={madame}
      offerings={offerings}
      has_trails={not is_secret or help != :bare}
    />
    <Placard artist={:madame} performer={madame} is_secret={is_secret}/>
  </g>
  <g transform="translate(158 0)">
    <Understudy performer={wilf} offerings={offerings}/>
  </g>
}

view Understudy(performer: Performer, offerings: [Prop]) {
  <Spotlight/>
  <Juggler artist={:wilf} performer={performer} offerings={offerings} has_trails={true}/>
  <Placard artist={:wilf} performer={performer}/>
}
