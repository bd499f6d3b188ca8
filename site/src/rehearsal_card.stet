// The card on which the player makes up patterns for Wilf.
import ./actions { Actions }
import ./arcs { AddThrow, Arcs, Remark, RemoveThrow }
import ./pattern { Row }
import ./props { Prop }
import ./rehearsal
import ./tempo
import ./timeline { Timeline }
import ./trouble { Trouble }

data Trick { key name: Text, throws: Row }

const tricks = [
  Trick { name: "Cascade", throws: [3] },
  Trick { name: "Shower", throws: [5, 1] },
  Trick { name: "Half box", throws: [4, 4, 1] },
  Trick { name: "Tower", throws: [7, 5, 3, 1] },
  Trick { name: "Flash", throws: [5, 5, 5, 0, 0] },
]

// Every throw of the longest row comes down at once. The beat has a digit to spare, since the real
// headline is in bold.
const pileup = Trouble.collision(10, List.filled_by(rehearsal.longest_row, object => object))
const longest_story = "{pileup.headline()} {pileup.told(Prop.all)}"

pub view RehearsalCard() {
  <header>
    <RemoveThrow row={rehearsal.row} on.remove={rehearsal.remove_throw()}/>
    <hgroup>
      <p class="kicker">"Rehearsal · a loop of {rehearsal.row.size}"</p>
      <h2>"Try It on Wilf"</h2>
    </hgroup>
    <AddThrow row={rehearsal.row} longest={rehearsal.longest_row} on.add={rehearsal.add_throw()}/>
  </header>
  <Arcs row={rehearsal.row} on.set={rehearsal.set_throw(value.beat, value.height)}/>
  <div class="tricks" role="group" aria-label="Well-known tricks">
    for trick in tricks {
      <button
        class="small"
        aria-pressed={trick.throws == rehearsal.row}
        on.click={rehearsal.try_out(trick.throws)}
      >
        {trick.name}
      </button>
    }
  </div>
  <Timeline performer={rehearsal.wilf}/>

  // The footer takes the focus when its button goes, so a keyboard player keeps their place.
  <footer tabindex="-1">
    <Remark class="story" longest={longest_story}>
      <p role="status">
        if rehearsal.wilf.trouble is some(trouble) {
          <b>{trouble.headline()}</b>
          " {trouble.told(Prop.all)}"
        } else {
          objects = rehearsal.wilf.performance.objects.size
          <b>"That works!"</b>
          " The throws average {objects}, so it takes {objects.with_noun("object", "objects")}."
        }
      </p>
    </Remark>
    <Actions>
      if tempo.is_paused {
        <button class="primary" on.click={rehearsal.let_him_juggle()}>"Let him juggle"</button>
      }
    </Actions>
  </footer>
}
