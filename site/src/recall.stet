// The card on which the player rebuilds the pattern.
import ./actions { Actions, settling }
import ./arcs { Arcs }
import ./show

pub view Recall() {
  live answer = show.round.answer
  live objects = show.round.pattern.objects
  live card = settling()

  <form class.settling={not @card.is_settled} on.submit={show.submit()}>
    <p class="aside">
      "Drag each arc to its height, or type the numbers. Start anywhere in the loop."
    </p>
    <Arcs row={@answer} takes_focus={true} on.set={show.set_throw(value.beat, value.height)}/>
    <p class="aside average">
      "Your throws average " <b>{arcs.average(@answer)}</b>
      if @answer.sum() == @objects * @answer.size {
        ", just right for {@objects} objects."
      } else {
        ", but {@objects} objects need {@objects}."
      }
    </p>
    <Actions>
      <button type="button" on.click={show.watch()}>
        if show.round.prize > 1 { "Peek (costs a rose)" } else { "Peek" }
      </button>
      <button class="primary">"Send Wilf on"</button>
    </Actions>
  </form>
}
