// The buttons at the foot of a card.

const settling_time = 400ms

// One card's buttons appear just where the last one's were. So they take no presses at first, or a
// double click, or a click just as the curtain drops, could cost a rose.
pub view Actions(children: view()) {
  var is_settled = false

  task settle {
    await sleep(settling_time)
    @is_settled = true
  }

  <fieldset class="actions" disabled={not @is_settled}>children()</fieldset>
}
