// The card beside the stage, which says what's going on and what to do next.
import ./actions { Actions }
import ./prop_art { PropArt }
import ./props
import ./recall { Recall }
import ./show
import ./verdict { Verdict }

pub view Playbill() {
  live act = show.round.act

  // On a phone the card is under the stage, and there may not be room for both.
  task follow_the_action {
    restart on show.round.phase

    match show.round.phase {
      :ready => {}
      :recalling => Window.scroll_into_view("playbill")
      else => Window.scroll_into_view("stage")
    }
  }

  <hgroup>
    <p class="kicker">"Act {@act.numeral} · {@act.objects} objects · a loop of {@act.beats}"</p>
    <h2>{@act.title}</h2>
  </hgroup>
  match show.round.phase {
    :ready => <Introduction/>
    :watching => <Watching/>
    :recalling => <Recall/>
    :missed | :solved | :revealed => <Verdict/>
  }
}

view Introduction() {
  <Offerings/>
  <ol class="steps">
    <li>
      <b>"Watch."</b>
      " Madame Parabola repeats {show.round.act.beats} throws. A throw’s number is how many beats pass before that object is thrown again. "
      <em>{show.round.act.help.promise}</em>
    </li>
    <li>
      <b>"Remember."</b>
      " The curtain drops, and you set an arc to each height. Start anywhere in the loop."
    </li>
    <li><b>"Stand back."</b> " Wilf, her understudy, juggles exactly what you tell him."</li>
  </ol>
  <Actions>
    <button class="primary" on.click={show.watch()}>"Start the act"</button>
  </Actions>
}

view Watching() {
  <Offerings/>
  <p class="lead">"Find the {show.round.act.beats} throws that repeat."</p>
  <p class="aside">{show.round.act.help.promise}</p>
  <Key/>
  <SpokenThrow/>
  <label class="countdown">
    "Until the curtain drops" <progress max="1" value={1.0 - show.time_used}></progress>
  </label>
  <Actions>
    <button class="primary" on.click={show.drop_curtain()}>"I’ve got it"</button>
  </Actions>
}

view Key() {
  <dl class="key">
    if show.round.act.lowest == 0 {
      <KeyEntry heights={[0]} meaning="An empty hand, at her hip"/>
    }
    <KeyEntry heights={[1]} meaning="A quick pass across"/>
    <KeyEntry heights={[2, 4, 6]} meaning="Back to the same hand"/>
    <KeyEntry heights={[3, 5, 7]} meaning="Over to the other hand"/>
  </dl>
}

view KeyEntry(heights: [Int], meaning: Str) {
  <dt>
    for height in heights { <span class="height-{height}">{height}</span> }
  </dt>
  <dd>{meaning}</dd>
}

// A screen reader hears each throw in every act, in place of seeing it.
view SpokenThrow() {
  <p class="sr-only spoken" aria-live="assertive">
    if show.madame.place() is some(place) {
      <span key={show.madame.performance.next_beat}>{show.madame.performance.throws[place]}</span>
    }
  </p>
}

view Offerings() {
  <figure class="offerings">
    <div aria-hidden="true">
      for prop in show.round.offerings {
        <svg viewBox="-42 -42 84 84"><PropArt prop={prop}/></svg>
      }
    </div>
    <figcaption>"The audience offers {props.listed(show.round.offerings)}."</figcaption>
  </figure>
}
