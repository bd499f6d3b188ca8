// The card that judges the answer, while Wilf performs it.
import ./actions { Actions }
import ./critic { Notice }
import ./gazette { Gazette }
import ./loops { spelled }
import ./pattern { Row }
import ./performer { Performer }
import ./roses { RoseRow }
import ./show
import ./timeline { Timeline }
import ./winnings

pub view Verdict() {
  live answer = show.round.answer
  live original = show.round.pattern.throws
  live notice = critic.review(@answer, @original, show.round.offerings)

  <Review notice={@notice} wilf={show.cast.wilf}/>
  match show.round.phase {
    :missed => <p class="aside hint">{critic.closeness(@answer, @original)}</p>
    :revealed => <Revelation answer={@answer} original={@original}/>
    else => {}
  }
  if show.round.phase != :revealed { <Prize/> }
  if show.round.phase == :solved and winnings.has_unsaved_roses {
    <p class="aside unsaved" role="alert">
      "Your roses couldn’t be saved, so a reload may lose them."
    </p>
  }
  if show.round.is_over() { <WaysOn/> } else { <WaysBack/> }
}

pub view Review(notice: Notice, wilf: Performer?) {
  <p class="lead headline" tabindex="-1" autofocus>{notice.headline}</p>
  <p class="aside story">{notice.story}</p>
  if wilf is some(performer) {
    <figure>
      <Timeline performer={performer}/>
      <figcaption>"Each arc ends on the beat where that throw lands."</figcaption>
    </figure>
  }
}

pub view Revelation(answer: Row, original: Row) {
  <p class="aside hint">"She threw {spelled(original)}. You called {spelled(answer)}."</p>
}

view Prize() {
  live roses = show.round.prize.with_noun("rose", "roses")

  <figure class="prize">
    <RoseRow count={show.round.prize}/>
    <figcaption>
      if show.round.phase == :solved { "You win {@roses}." } else { "You can still win {@roses}." }
    </figcaption>
  </figure>
}

view WaysBack() {
  <Actions>
    <button on.click={show.give_up()}>"Tell me the answer"</button>
    <button class="primary" on.click={show.drop_curtain()}>"Try again"</button>
  </Actions>
}

view WaysOn() {
  var is_reading = false

  <Actions>
    <button on.click={show.play_on(show.round.act)}>"Encore"</button>
    if show.round.act.next() is some(next) {
      <button class="primary" on.click={show.play_on(next)}>"Next act"</button>
    } else {
      <button class="primary" on.click={@is_reading = true}>"Read the review"</button>
    }
  </Actions>
  if @is_reading { <Gazette on.close={@is_reading = false}/> }
}
