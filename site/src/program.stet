// The row of tickets: one for each act, with the roses that it has won, and one for the rehearsal.
import icons { Icon }
import widgets/tabs
import ./acts { Act }
import ./lobby
import ./roses { RoseRow }
import ./show
import ./winnings

type Ticket = act(Act) | rehearsal

const tickets: List<Ticket> = Act.all.map(act => Ticket.act(act)) + [Ticket.rehearsal]

live chosen: Ticket = match lobby.attraction {
  :acts => :act(show.round.act)
  :rehearsal => :rehearsal
}

fn admit(ticket: Ticket) {
  match ticket {
    :rehearsal => lobby.enter(:rehearsal)
    :act(act) => {
      lobby.enter(:acts)
      show.go_to(act)
    }
  }
}

pub view Program() {
  <tabs.Tabs
    id="program"
    class="program"
    aria-label="Tonight’s program"
    items={tickets}
    selected={@chosen}
    on.select={admit(value)}
  >
    view label(ticket) {
      if ticket is :act(act) {
        <span class="ticket-name"><span class="word">"Act "</span>{act.numeral}</span>
        <RoseRow count={winnings.bouquet.roses_for(act)}/>
      } else {
        <Icon name={icons.drama}/>
        <span class="ticket-name word">"Rehearsal"</span>
      }
    }
  </tabs.Tabs>
}
