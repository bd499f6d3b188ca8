// The row of arcs that the player sets. Each is drawn under one of the browser's own sliders, which
// takes care of the mouse, the arrow keys and a screen reader.
import icons { Icon }
import ./pattern { Height, Row, max_height }

pub data Setting { beat: Size, height: Height }

pub view Arcs(row: Row, on.set: Setting, takes_focus: Bool = false) {
  // The arc on which each finger came down, which is none if it was just outside them.
  var fingers = Map<Int, Size?>()

  // A browser may give a touch to a slider that's only near it. So the arc is found from where the
  // finger is, and the sliders are ignored until it's lifted.
  fn grab(event: PointerEvent) {
    if not event.touch { return }
    is_inside = 0.0 <= event.x < event.width and 0.0 <= event.y < event.height
    beat = (event.x / event.width * F64(row.size)).to_int_clamped(0, row.size - 1)
    @fingers[event.id] = if is_inside { beat } else { none }
    drag(event)
  }

  fn drag(event: PointerEvent) {
    some(some(beat)) = @fingers.get(event.id) else return
    rungs_up = (1.0 - event.y / event.height) * F64(max_height + 1)
    height = Height(rungs_up.to_int_clamped(0, max_height))

    // Another window may have removed the arc.
    if row.get(beat) is some(was) and was != height { on.set(Setting { beat, height }) }
  }

  fn let_go(event: PointerEvent) { _ = @fingers.swap_remove(event.id) }

  // A digit sets its arc and moves on, so that a whole row can be typed.
  fn type_digit(beat: Size, event: KeyEvent) {
    if event.ctrl or event.meta or event.alt { return }
    digit = event.key.to_int() else return
    height = Height.of(digit) else return
    on.set(Setting { beat, height })
    Window.focus("throw-{(beat + 1) % row.size}")
  }

  <div class="arcs" role="group" aria-label="Throw heights">
    <div class="scale" aria-hidden="true">
      for height in 0..=max_height {
        <span class="height-{height}">{height}</span>
      }
    </div>
    <div
      class="heights"
      on.pointerdown={grab(event)}
      on.pointermove={drag(event)}
      on.pointerup={let_go(event)}
      on.pointercancel={let_go(event)}
    >
      for beat, height in row key beat {
        <div class="arc height-{height}">
          <svg viewBox="0 -7.5 10 8" preserveAspectRatio="none" aria-hidden="true">
            <path d="M 0.5 0 Q 5 {-2 * height} 9.5 0"/>
          </svg>
          <input
            type="range"
            id="throw-{beat}"
            aria-label="Throw {beat + 1}"
            min="0"
            max={max_height}
            value={height}
            autofocus={takes_focus and beat == 0}
            on.input={if @fingers.is_empty() { on.set(Setting { beat, height: value }) }}
            on.keydown={type_digit(beat, event)}
          />
          <span class="knob" style.bottom="{F64(height) * 12.5}%" aria-hidden="true">{height}</span>
        </div>
      }
    </div>
  </div>
}

// A paragraph under the arcs that changes as they're set. Room is kept for the longest, since the
// arcs could scroll if the page's height changed.
pub view Remark(longest: Str, children: view(), ...div) {
  <div class="aside remark" data-longest={longest} ...>children()</div>
}

pub view RemoveThrow(row: Row, on.remove) {
  <button
    type="button"
    class="icon"
    aria-label="Remove a throw"
    disabled={row.size == 1}
    on.click={on.remove()}
  >
    <Icon name={icons.minus}/>
  </button>
}

pub view AddThrow(row: Row, longest: Size, on.add) {
  <button
    type="button"
    class="icon"
    aria-label="Add a throw"
    disabled={row.size == longest}
    on.click={on.add()}
  >
    <Icon name={icons.plus}/>
  </button>
}

// The row's average, exactly, such as "3" or "3⅓".
pub fn average(row: Row) -> Text {
  whole = row.sum() / row.size
  left_over = row.sum() % row.size
  if left_over == 0 { return "{whole}" }
  common = left_over.gcd(row.size)
  part = fraction(left_over / common, row.size / common)
  if whole == 0 { part } else { "{whole}{part}" }
}

fn fraction(numerator: Int, denominator: Int) -> Text {
  match (numerator, denominator) {
    (1, 2) => "½"
    (1, 3) => "⅓"
    (2, 3) => "⅔"
    (1, 4) => "¼"
    (3, 4) => "¾"
    (1, 5) => "⅕"
    (2, 5) => "⅖"
    (3, 5) => "⅗"
    (4, 5) => "⅘"
    (1, 6) => "⅙"
    (5, 6) => "⅚"
    else => " {numerator}/{denominator}"
  }
}

expect average([5, 3, 1]) == "3" and average([4, 3, 3]) == "3⅓" and average([0, 0]) == "0"
expect average([4, 4, 3, 3]) == "3½" and average([3, 0, 0, 0, 0]) == "⅗"

expect average([4, 4, 3]) == "3⅔"
  and average([4, 3, 3, 3]) == "3¼"
  and average([4, 4, 4, 3]) == "3¾"

expect [1, 2, 4].map(height => average([height, 0, 0, 0, 0])) == ["⅕", "⅖", "⅘"]
expect average([4, 3, 3, 3, 3, 3]) == "3⅙" and average([2, 3, 3, 3, 3, 3]) == "2⅚"
expect average([5, 3, 3, 3, 3, 3, 3]) == "3 2/7"
