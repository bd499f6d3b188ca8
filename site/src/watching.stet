// The card on which the player watches her, in an act or a town.
import ./actions { Actions }
import ./cast { Cast }
import ./help { Help }
import ./pattern { Height }
import ./performer { Performer }
import ./playbill { Offerings }
import ./props { Prop }

pub view Watching(
  cast: Cast,
  offerings: [Prop],
  help: Help,
  lowest: Height,
  on.finish,
  children: view(),
) {
  <Offerings offerings={offerings}/>
  <p class="lead">children()</p>
  <p class="aside">{help.promise}</p>
  <Key lowest={lowest}/>
  <SpokenThrow madame={cast.madame}/>
  <label class="countdown">
    "Until the curtain drops" <progress max="1" value={1.0 - cast.time_used()}></progress>
  </label>
  <Actions>
    <button class="primary" on.click={on.finish()}>"I’ve got it"</button>
  </Actions>
}

view Key(lowest: Height) {
  <dl class="key">
    if lowest == 0 {
      <KeyEntry heights={[0]} meaning="An empty hand, at her hip"/>
    }
    <KeyEntry heights={[1]} meaning="A quick pass across"/>
    <KeyEntry heights={[2, 4, 6]} meaning="Back to the same hand"/>
    <KeyEntry heights={[3, 5, 7]} meaning="Over to the other hand"/>
  </dl>
}

view KeyEntry(heights: [Int], meaning: Str) {
  <dt>
    for height in heights { <span class="height-{height}">{height}</span> }
  </dt>
  <dd>{meaning}</dd>
}

// A screen reader hears each throw in every act, in place of seeing it.
view SpokenThrow(madame: Performer) {
  <p class="sr-only spoken" aria-live="assertive">
    if madame.place() is some(place) {
      <span key={madame.performance.next_beat}>{madame.performance.throws[place]}</span>
    }
  </p>
}
