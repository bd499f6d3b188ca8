// The row of tickets, one for each act, with the roses that it has won.
import widgets/tabs
import ./acts { Act }
import ./roses { RoseRow }
import ./show
import ./winnings

pub view Program() {
  <tabs.Tabs
    id="program"
    class="program"
    aria-label="Tonight’s program"
    items={Act.all}
    selected={show.round.act}
    on.select={if value != show.round.act { show.begin(value) }}
  >
    view label(act) {
      <span class="ticket-name"><span class="word">"Act "</span>{act.numeral}</span>
      <RoseRow count={winnings.bouquet.roses_for(act)}/>
    }
  </tabs.Tabs>
}
