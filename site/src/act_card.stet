// The card beside the stage in an act, which says what's going on and what to do next.
import ./actions { Actions }
import ./critic
import ./gazette { Gazette }
import ./playbill { FollowTheAction, Offerings, SaveWarning }
import ./recall { Recall }
import ./roses { RoseRow }
import ./show
import ./verdict { Revelation, Review }
import ./watching { Watching }
import ./winnings

pub view ActCard() {
  live act = show.round.act

  <FollowTheAction scene={show.scene}/>
  <hgroup>
    <p class="kicker">"Act {@act.numeral} · {@act.objects} objects · a loop of {@act.beats}"</p>
    <h2>{@act.title}</h2>
  </hgroup>
  match show.scene {
    :warm_up => <Introduction/>
    :look => <Watching
      cast={show.cast}
      offerings={show.round.offerings}
      help={@act.help}
      lowest={@act.lowest}
      on.finish={show.drop_curtain()}
    >
      "Find the {@act.beats} throws that repeat."
    </Watching>
    :curtain_down => <Recall
      answer={show.round.answer}
      objects={@act.objects}
      peek_label={if show.round.prize > 1 { "Peek (costs a rose)" } else { "Peek" }}
      on.set={show.set_throw(value.beat, value.height)}
      on.peek={show.watch()}
      on.send={show.submit()}
    />
    :bravo | :miss(_) => <ActVerdict/>
  }
}

view Introduction() {
  <Offerings offerings={show.round.offerings}/>
  <ol class="steps">
    <li>
      <b>"Watch."</b>
      " Madame Parabola repeats {show.round.act.beats} throws. A throw’s number is how many beats pass before that object is thrown again. "
      <em>{show.round.act.help.promise}</em>
    </li>
    <li>
      <b>"Remember."</b>
      " The curtain drops, and you set an arc to each height. Start anywhere in the loop."
    </li>
    <li><b>"Stand back."</b> " Wilf, her understudy, juggles exactly what you tell him."</li>
  </ol>
  <Actions>
    <button class="primary" on.click={show.watch()}>"Start the act"</button>
  </Actions>
}

view ActVerdict() {
  live answer = show.round.answer
  live original = show.round.pattern.throws
  live notice = critic.review(@answer, @original, show.round.offerings)

  <Review notice={@notice} wilf={show.cast.wilf}/>
  match show.round.phase {
    :missed => <p class="aside hint">{critic.closeness(@answer, @original)}</p>
    :revealed => <Revelation answer={@answer} original={@original}/>
    else => {}
  }
  if show.round.phase != :revealed { <Prize/> }
  <SaveWarning is_due={show.round.phase == :solved and winnings.has_unsaved_roses}>
    "Your roses couldn’t be saved, so a reload may lose them."
  </SaveWarning>
  if show.round.is_over() { <WaysOn/> } else { <WaysBack/> }
}

view Prize() {
  live roses = show.round.prize.with_noun("rose", "roses")

  <figure class="prize">
    <RoseRow count={show.round.prize}/>
    <figcaption>
      if show.round.phase == :solved { "You win {@roses}." } else { "You can still win {@roses}." }
    </figcaption>
  </figure>
}

view WaysBack() {
  <Actions>
    <button on.click={show.give_up()}>"Tell me the answer"</button>
    <button class="primary" on.click={show.drop_curtain()}>"Try again"</button>
  </Actions>
}

view WaysOn() {
  var is_reading = false

  <Actions>
    <button on.click={show.play_on(show.round.act)}>"Encore"</button>
    if show.round.act.next() is some(next) {
      <button class="primary" on.click={show.play_on(next)}>"Next act"</button>
    } else {
      <button class="primary" on.click={@is_reading = true}>"Read the review"</button>
    }
  </Actions>
  if @is_reading { <Gazette on.close={@is_reading = false}/> }
}
