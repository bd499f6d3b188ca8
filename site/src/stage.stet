// The stage, with whoever is performing on it.
import ./juggler { Call, Juggler }
import ./scenery { Audience, Backdrop, Curtain, HeightLines, Proscenium, Spotlight }
import ./show

pub view Stage() {
  live phase = show.round.phase

  <Theater is_curtain_down={@phase == :recalling} is_cheering={@phase == :solved}>
    <Solo/>
  </Theater>
}

view Theater(is_curtain_down: Bool, is_cheering: Bool, children: view()) {
  <svg
    class="stage"
    viewBox="-400 0 800 700"
    role="img"
    aria-label={if is_curtain_down { "The curtain is down" } else { "Juggling on the stage" }}
  >
    <Backdrop/>
    <HeightLines/>
    <g class="cast" class.hidden={is_curtain_down}>children()</g>
    <Curtain is_down={is_curtain_down}/>
    <Proscenium/>
    <Audience is_cheering={is_cheering}/>
  </svg>
}

view Solo() {
  live help = show.round.act.help

  <Spotlight/>
  <Juggler
    artist={:madame}
    performer={show.madame}
    offerings={show.round.offerings}
    has_trails={@help != :bare}
  />
  if @help == :called { <Call performer={show.madame}/> }
}
