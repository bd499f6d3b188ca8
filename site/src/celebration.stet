// What goes on behind the jugglers when a whole tour is won. It moves by the stage's clock, in
// beats, so a pause stops it.
import math { tau }
import ./pattern { max_height }
import ./towns { Town }

pub view Celebration(time: F64) {
  <g class="celebration">
    <Bunting/>
    for rocket in 0..5 {
      <Firework rocket={rocket} time={time}/>
    }
    for scrap in 0..36 {
      <Confetti scrap={scrap} time={time}/>
    }
    <Cup/>
  </g>
}

// The decorations borrow the colors of the heights.
fn color(place: Int) -> Int { 1 + place % max_height }

view Bunting() {
  for side in [-1, 1] {
    <g transform="scale({side} 1)">
      <path class="cord" d="M0 48 Q175 128 350 48"/>
      for flag in 0..9 {
        along = (F64(flag) + 0.7) / 10.0
        <path
          class="flag height-{color(flag)}"
          transform="translate({350.0 * along} {48.0 + 160.0 * along * (1.0 - along)}) rotate({25.0 - 50.0 * along})"
          d="M-15 0 H15 L0 34 Z"
        />
      }
    </g>
  }
}

view Firework(rocket: Int, time: F64) {
  (x, y) = [(0, 190), (-240, 190), (235, 250), (-70, 300), (150, 160)][rocket]
  age = (time / 4.0 + F64(rocket) / 5.0).floor_mod(1.0)

  <g
    class="firework height-{color(rocket * 3 + 2)}"
    transform="translate({x} {y}) scale({age.sqrt().to_fixed(2)})"
    opacity={(1.0 - age * age).to_fixed(2)}
  >
    for spark in 0..14 {
      <path transform="rotate({spark * 360 / 14})" d="M34 0 h18 m12 0 h10 m10 0 h1"/>
    }
  </g>
}

// Each scrap falls from behind the swags to the boards, over and over.
view Confetti(scrap: Int, time: F64) {
  fall = (time / F64(7 + scrap % 4) + F64(scrap) * 0.618).floor_mod(1.0)
  x = F64(scrap * 16 - 280) + 16.0 * (fall * 3.0 * tau).sin()

  <path
    class="confetti height-{color(scrap)}"
    transform="translate({x.to_fixed(1)} {(600.0 * fall).to_fixed(1)}) rotate({(900.0 * fall).to_fixed(0)})"
    d="M-7 -4 h14 v8 h-14 Z"
  />
}

view Cup() {
  <g class="cup" transform="translate(0 612)">
    <circle cy="-62" r="90" fill="url(#glow)"/>
    <path class="handles" d="M-30 -90 C-62 -94 -56 -54 -22 -52 M30 -90 C62 -94 56 -54 22 -52"/>
    <path d="M-36 -102 H36 Q36 -44 7 -34 V-18 L26 -10 V0 H-26 V-10 L-7 -18 V-34 Q-36 -44 -36 -102"/>
    <text y="-62">{Town.all.size}</text>
  </g>
}
