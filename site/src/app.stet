import widgets/tabs
import widgets/tooltips
import ./act_card { ActCard }
import ./controls { Controls }
import ./lobby
import ./playbill { Playbill }
import ./program { Program }
import ./prompter
import ./rehearsal
import ./rehearsal_card { RehearsalCard }
import ./show
import ./stage { Stage }
import ./tempo
import ./tour_card { TourCard }
import ./touring
import ./trunk
import ./winnings

// Roses are saved only by an award, and only sending Wilf on can make one. The Tour's save
// keeps to its own keys.
claim never uses Storage.set except [winnings.award, trunk.save]
claim never uses Storage.set except [show.submit, trunk.save]

// Apart from the switch, only a press that asks to see some juggling can end a pause.
claim never uses tempo.resume except [
  show.watch,
  show.submit,
  rehearsal.let_him_juggle,
  touring.take_look,
  touring.submit,
]

claim never uses tempo.toggle_pause except [Controls]

// Only a press that tells a loop can list it, and only a way on from a verdict can bring one back.
claim never uses prompter.note except [show.give_up, touring.submit]
claim never uses prompter.bring_back except [show.play_on, touring.play_on]

view Page() {
  <main class="light">
    <header class="marquee">
      <h1>"Call the Juggler’s Throws"</h1>
      <Controls/>
    </header>
    <Program/>
    <tabs.Panel id="program" class="house">
      <div id="stage" class="stage-frame"><Stage/></div>
      <Playbill>
        match lobby.attraction {
          :acts => <ActCard/>
          :rehearsal => <RehearsalCard/>
          :tour => <TourCard/>
        }
      </Playbill>
    </tabs.Panel>
    <tooltips.Tooltips/>
  </main>
}
