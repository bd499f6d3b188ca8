import ./playbill { Playbill }
import ./stage { Stage }
import ./tempo

view Page() {
  <main class="light">
    <header class="marquee">
      <h1>"Call the Juggler’s Throws"</h1>
    </header>
    <div class="house">
      <div class="stage-frame"><Stage/></div>
      <section class="playbill"><Playbill/></section>
    </div>
  </main>
}
