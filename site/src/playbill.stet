// The frame of whichever card is beside the stage, and the small parts that the cards share.
import ./prop_art { PropArt }
import ./props { Prop }
import ./scene { Scene }

pub view Playbill(children: view()) {
  <section id="playbill" class="playbill" tabindex="-1">children()</section>
}

// On a phone the card is under the stage, and there may not be room for both.
pub view FollowTheAction(scene: Scene) {
  task scroll {
    restart on scene

    match scene {
      :warm_up => {}
      :curtain_down => Window.scroll_into_view("playbill")
      else => Window.scroll_into_view("stage")
    }
  }
}

pub view Offerings(offerings: [Prop]) {
  <figure class="offerings">
    <div aria-hidden="true">
      for prop in offerings {
        <svg viewBox="-42 -42 84 84"><PropArt prop={prop}/></svg>
      }
    </div>
    <figcaption>"The audience offers {props.listed(offerings)}."</figcaption>
  </figure>
}
