import widgets/tabs
import ./playbill { Playbill }
import ./program { Program }
import ./rehearsal
import ./rehearsal_card { RehearsalCard }
import ./stage { Stage }
import ./tempo

view Page() {
  <main class="light">
    <header class="marquee">
      <h1>"Call the Juggler’s Throws"</h1>
    </header>
    <Program/>
    <tabs.Panel id="program" class="house">
      <div class="stage-frame"><Stage/></div>
      <section class="playbill">
        if rehearsal.is_open { <RehearsalCard/> } else { <Playbill/> }
      </section>
    </tabs.Panel>
  </main>
}
