// The card beside the stage, which says what's going on and what to do next.
import ./actions { Actions }
import ./cast { Cast }
import ./help { Help }
import ./pattern { Height }
import ./performer { Performer }
import ./prop_art { PropArt }
import ./props { Prop }
import ./recall { Recall }
import ./scene { Scene }
import ./show
import ./verdict { Verdict }

pub view Playbill() {
  live act = show.round.act

  <FollowTheAction scene={show.scene}/>
  <hgroup>
    <p class="kicker">"Act {@act.numeral} · {@act.objects} objects · a loop of {@act.beats}"</p>
    <h2>{@act.title}</h2>
  </hgroup>
  match show.scene {
    :warm_up => <Introduction/>
    :look => <Watching
      cast={show.cast}
      offerings={show.round.offerings}
      help={@act.help}
      lowest={@act.lowest}
      on.finish={show.drop_curtain()}
    >
      "Find the {@act.beats} throws that repeat."
    </Watching>
    :curtain_down => <Recall
      answer={show.round.answer}
      objects={@act.objects}
      peek_label={if show.round.prize > 1 { "Peek (costs a rose)" } else { "Peek" }}
      on.set={show.set_throw(value.beat, value.height)}
      on.peek={show.watch()}
      on.send={show.submit()}
    />
    :bravo | :miss(_) => <Verdict/>
  }
}

// On a phone the card is under the stage, and there may not be room for both.
pub view FollowTheAction(scene: Scene) {
  task scroll {
    restart on scene

    match scene {
      :warm_up => {}
      :curtain_down => Window.scroll_into_view("playbill")
      else => Window.scroll_into_view("stage")
    }
  }
}

view Introduction() {
  <Offerings offerings={show.round.offerings}/>
  <ol class="steps">
    <li>
      <b>"Watch."</b>
      " Madame Parabola repeats {show.round.act.beats} throws. A throw’s number is how many beats pass before that object is thrown again. "
      <em>{show.round.act.help.promise}</em>
    </li>
    <li>
      <b>"Remember."</b>
      " The curtain drops, and you set an arc to each height. Start anywhere in the loop."
    </li>
    <li><b>"Stand back."</b> " Wilf, her understudy, juggles exactly what you tell him."</li>
  </ol>
  <Actions>
    <button class="primary" on.click={show.watch()}>"Start the act"</button>
  </Actions>
}

pub view Watching(
  cast: Cast,
  offerings: [Prop],
  help: Help,
  lowest: Height,
  on.finish,
  children: view(),
) {
  <Offerings offerings={offerings}/>
  <p class="lead">children()</p>
  <p class="aside">{help.promise}</p>
  <Key lowest={lowest}/>
  <SpokenThrow madame={cast.madame}/>
  <label class="countdown">
    "Until the curtain drops" <progress max="1" value={1.0 - cast.time_used()}></progress>
  </label>
  <Actions>
    <button class="primary" on.click={on.finish()}>"I’ve got it"</button>
  </Actions>
}

view Key(lowest: Height) {
  <dl class="key">
    if lowest == 0 {
      <KeyEntry heights={[0]} meaning="An empty hand, at her hip"/>
    }
    <KeyEntry heights={[1]} meaning="A quick pass across"/>
    <KeyEntry heights={[2, 4, 6]} meaning="Back to the same hand"/>
    <KeyEntry heights={[3, 5, 7]} meaning="Over to the other hand"/>
  </dl>
}

view KeyEntry(heights: [Int], meaning: Str) {
  <dt>
    for height in heights { <span class="height-{height}">{height}</span> }
  </dt>
  <dd>{meaning}</dd>
}

// A screen reader hears each throw in every act, in place of seeing it.
view SpokenThrow(madame: Performer) {
  <p class="sr-only spoken" aria-live="assertive">
    if madame.place() is some(place) {
      <span key={madame.performance.next_beat}>{madame.performance.throws[place]}</span>
    }
  </p>
}

pub view Offerings(offerings: [Prop]) {
  <figure class="offerings">
    <div aria-hidden="true">
      for prop in offerings {
        <svg viewBox="-42 -42 84 84"><PropArt prop={prop}/></svg>
      }
    </div>
    <figcaption>"The audience offers {props.listed(offerings)}."</figcaption>
  </figure>
}
