// The buttons at the foot of a card.

const settling_time = 400ms

// One card's controls appear just where the last one's buttons were. So they take no presses at
// first, or a double click, or a click just as the curtain drops, could cost a rose or move an arc.
pub helper settling() {
  pub var is_settled = false

  task settle {
    await sleep(settling_time)
    @is_settled = true
  }
}

pub view Actions(children: view()) {
  live card = settling()

  <fieldset class="actions" disabled={not @card.is_settled}>children()</fieldset>
}
