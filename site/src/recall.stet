// The card on which the player rebuilds the pattern.
import ./actions { Actions, settling }
import ./arcs { Arcs, Remark, Setting }
import ./pattern { Height, Row }

// This is never said. It joins the widest average to the longer ending, so that it takes at least
// as much room as any sentence that is, wherever the lines break.
const longest_average = "Your throws average 3 2/7, just right for 3 objects."

// There's no peek without a label for it. The children go just above the arcs.
pub view Recall(
  answer: Row,
  objects: Height,
  peek_label: Str?,
  on.set: Setting,
  on.peek,
  on.send,
  children: view(),
) {
  live card = settling()

  <form class.settling={not @card.is_settled} on.submit={on.send()}>
    <p class="aside">
      "Drag each arc to its height, or type the numbers. Start anywhere in the loop."
    </p>
    children()
    <Arcs row={answer} takes_focus={true} on.set={on.set(value)}/>
    <Remark class="average" longest={longest_average}>
      <p>
        "Your throws average " <b>{arcs.average(answer)}</b>
        if answer.sum() == objects * answer.size {
          ", just right for {objects} objects."
        } else {
          ", but {objects} objects need {objects}."
        }
      </p>
    </Remark>
    <Actions>
      if peek_label is some(label) {
        <button type="button" on.click={on.peek()}>{label}</button>
      }
      <button class="primary">"Send Wilf on"</button>
    </Actions>
  </form>
}
