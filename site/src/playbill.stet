// The frame of whichever card is beside the stage, and the small parts that the cards share.
import ./prop_art { PropArt }
import ./props { Prop }
import ./scene { Scene }

pub view Playbill(children: view()) {
  <section id="playbill" class="playbill" tabindex="-1">children()</section>
}

// On a phone the card is under the stage, and there may not be room for both.
pub view FollowTheAction(scene: Scene) {
  task scroll {
    restart on scene

    match scene {
      :warm_up => {}
      :curtain_down => Window.scroll_into_view("playbill")
      else => Window.scroll_into_view("stage")
    }
  }
}

pub view Offerings(offerings: [Prop]) {
  <figure class="offerings">
    <div aria-hidden="true">
      for prop in offerings {
        <svg viewBox="-42 -42 84 84"><PropArt prop={prop}/></svg>
      }
    </div>
    <figcaption>"The audience offers {props.listed(offerings)}."</figcaption>
  </figure>
}

// While `keeps_room` holds, a warning that ends leaves its space behind, so that nothing shifts.
pub view SaveWarning(is_due: Bool, keeps_room: Bool = false, children: view()) {
  var has_room = false

  task keep_room {
    restart on is_due, keeps_room

    @has_room = keeps_room and (@has_room or is_due)
  }

  if is_due {
    <p class="aside unsaved" role="alert">children()</p>
  } else if @has_room {
    <p class="aside was-unsaved">children()</p>
  }
}
