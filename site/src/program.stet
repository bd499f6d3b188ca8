// The row of tickets: one for each act, with the roses that it has won, one for the rehearsal,
// and one for the Tour.
import icons { Icon }
import widgets/tabs
import ./acts { Act }
import ./lobby
import ./roses { RoseRow }
import ./show
import ./touring
import ./trunk
import ./winnings

type Ticket = act(Act) | rehearsal | tour

const tickets: List<Ticket> = Act.all.map(act => Ticket.act(act)) + [Ticket.rehearsal, Ticket.tour]

live chosen: Ticket = match lobby.attraction {
  :acts => :act(show.round.act)
  :rehearsal => :rehearsal
  :tour => :tour
}

fn admit(ticket: Ticket) {
  match ticket {
    :rehearsal => lobby.enter(:rehearsal)
    :tour => {
      lobby.enter(:tour)
      touring.open()
    }
    :act(act) => {
      lobby.enter(:acts)
      show.go_to(act)
    }
  }
}

pub view Program() {
  <tabs.Tabs
    id="program"
    class="program"
    aria-label="Tonight’s program"
    items={tickets}
    selected={@chosen}
    on.select={admit(value)}
  >
    view label(ticket) {
      match ticket {
        :act(act) => {
          <span class="ticket-name"><span class="word">"Act "</span>{act.numeral}</span>
          <RoseRow count={winnings.bouquet.roses_for(act)}/>
        }
        :rehearsal => {
          <Icon name={icons.drama}/>
          <span class="ticket-name word">"Rehearsal"</span>
        }
        :tour => {
          <span class="ticket-name">"Tour "</span>
          <span class="record">{trunk.most_towns_won}</span>
          <span class="sr-only">" (the most towns won)"</span>
        }
      }
    }
  </tabs.Tabs>
}
