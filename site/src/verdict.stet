// What a card says of the answer while Wilf performs it, in an act or a town.
import ./critic { Notice }
import ./loops { spelled }
import ./pattern { Row }
import ./performer { Performer }
import ./timeline { Timeline }

pub view Review(notice: Notice, wilf: Performer?) {
  <p class="lead headline" tabindex="-1" autofocus>{notice.headline}</p>
  <p class="aside story">{notice.story}</p>
  if wilf is some(performer) {
    <figure>
      <Timeline performer={performer}/>
      <figcaption>"Each arc ends on the beat where that throw lands."</figcaption>
    </figure>
  }
}

pub view Revelation(answer: Row, original: Row) {
  <p class="aside hint">"She threw {spelled(original)}. You called {spelled(answer)}."</p>
}
