// The card beside the stage on the Tour. Until the verdict, nothing on it depends on her loop's
// length.
import icons { Icon }
import ./actions { Actions, settling }
import ./arcs { AddThrow, RemoveThrow }
import ./critic
import ./playbill { FollowTheAction, Offerings, SaveWarning }
import ./recall { Recall }
import ./tour { longest_answer, most_chances }
import ./touring
import ./towns { Town }
import ./trunk
import ./verdict { Revelation, Review }
import ./watching { Watching }

pub view TourCard() {
  live town = touring.tour.town
  live leg = @town.leg

  <FollowTheAction scene={touring.scene}/>
  <header>
    <hgroup>
      <p class="kicker">"Town {@town.number()} of {Town.all.size} · {@leg.objects} objects"</p>
      <h2>{@town.title}</h2>
    </hgroup>
    <Route/>
    <ChancesLeft/>
  </header>
  match touring.scene {
    :warm_up => <Arrival/>
    :look => <Watching
      cast={touring.cast}
      offerings={touring.tour.offerings}
      help={@leg.help}
      lowest={@leg.lowest}
      on.finish={touring.drop_curtain()}
    >
      "How many throws repeat?"
    </Watching>
    :curtain_down => <Answer/>
    :bravo | :miss(_) => <TownVerdict/>
  }

  // Setting an arc saves the tour, which can end the warning. So its room stays until the arcs go.
  <SaveWarning is_due={trunk.has_failed} keeps_room={touring.scene == :curtain_down}>
    "The tour couldn’t be saved, so a reload may lose it."
  </SaveWarning>
}

view Route() {
  live won = touring.tour.towns_won()

  <div class="route" role="img" aria-label="{@won} of {Town.all.size} towns won">
    for town in Town.all {
      <span class.won={town.number() <= @won} class.here={town == touring.tour.town}></span>
    }
  </div>
}

view ChancesLeft() {
  live chances = touring.tour.chances

  <p class="chances" role="status">
    for place in 0..most_chances {
      <span class.spent={place >= @chances}><Icon name={icons.star}/></span>
    }
    "{@chances.with_noun("chance", "chances")} left"
  </p>
}

view Arrival() {
  <Offerings offerings={touring.tour.offerings}/>
  <ol class="steps">
    <li>
      <b>"Watch."</b>
      " On tour, nobody tells you how many throws her loop has. "
      <em>{touring.tour.town.leg.help.promise}</em>
    </li>
    <li><b>"Remember."</b> " Add or remove arcs to fit her loop. Wilf goes on just once."</li>
    <li>
      <b>"Take care."</b>
      " A peek or a miss costs a chance. Winning town 3, 6 or 9 gives one back."
    </li>
  </ol>
  <Actions>
    <button class="primary" on.click={touring.take_look()}>"Start the act"</button>
  </Actions>
}

view Answer() {
  live answer = touring.tour.answer
  live card = settling()

  <Recall
    answer={@answer}
    objects={touring.tour.pattern.objects}
    peek_label={if touring.tour.can_peek() { "Peek (costs a chance)" } else { none }}
    on.set={touring.set_throw(value.beat, value.height)}
    on.peek={touring.take_look()}
    on.send={touring.submit()}
  >
    <fieldset class="length" disabled={not @card.is_settled}>
      <RemoveThrow row={@answer} on.remove={touring.remove_throw()}/>
      <p role="status">"Your loop: {@answer.size.with_noun("throw", "throws")}"</p>
      <AddThrow row={@answer} longest={longest_answer} on.add={touring.add_throw()}/>
    </fieldset>
  </Recall>
}

view TownVerdict() {
  live answer = touring.tour.answer
  live original = touring.tour.pattern.throws
  live notice = critic.review(@answer, @original, touring.tour.offerings)
  live is_won = touring.tour.progress == :won

  <Review notice={@notice} wilf={touring.cast.wilf}/>
  if not @is_won { <Revelation answer={@answer} original={@original}/> }
  if touring.tour.is_triumph() {
    <p class="lead ending triumph">
      "A triumph! All {Town.all.size} towns won, and the cup is yours."
    </p>
  } else if touring.tour.is_over() {
    <p class="lead ending">
      "The tour is over, with {touring.tour.towns_won().with_noun("town", "towns")} won."
    </p>
  }
  <Actions>
    <button class="primary" on.click={touring.play_on()}>
      if touring.tour.is_over() {
        "New tour"
      } else if @is_won {
        "Next town"
      } else {
        "Play it again"
      }
    </button>
  </Actions>
}
