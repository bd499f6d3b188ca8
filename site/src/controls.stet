// The switches above the stage.
import icons { Icon }
import ./band
import ./tempo

pub view Controls() {
  <div class="controls">
    <Switch label="Pause" is_on={tempo.is_paused} on.toggle={tempo.toggle_pause()}>
      <Icon name={icons.pause}/>
    </Switch>
    <Switch label="Slow motion" is_on={tempo.is_slow} on.toggle={tempo.toggle_slow()}>
      <Icon name={icons.snail}/>
    </Switch>
    <Switch label="Play a note for each throw" is_on={band.is_playing} on.toggle={band.toggle()}>
      <Icon name={icons.music}/>
    </Switch>
  </div>
}

view Switch(label: Str, is_on: Bool, on.toggle, children: view()) {
  <button
    class="icon"
    aria-label={label}
    data-tip={label}
    aria-pressed={is_on}
    on.click={on.toggle()}
  >
    children()
  </button>
}
