// The theater. Its middle is at x = 0, and it's 800 wide and 700 high.
import ./motion
import ./pattern { max_height }

pub view Backdrop() {
  <defs>
    <linearGradient id="beam" x2="0" y2="1">
      <stop offset="0" stop-color="#ffeab0" stop-opacity="0.02"/>
      <stop offset="1" stop-color="#ffeab0" stop-opacity="0.2"/>
    </linearGradient>
    <linearGradient id="velvet" gradientUnits="userSpaceOnUse" x2="25" spreadMethod="reflect">
      <stop offset="0" stop-color="#680c1c"/>
      <stop offset="0.6" stop-color="#a01c2e"/>
      <stop offset="1" stop-color="#b92c3a"/>
    </linearGradient>
    <radialGradient id="glow">
      <stop offset="0" stop-color="#ffe9a8" stop-opacity="0.6"/>
      <stop offset="1" stop-color="#ffe9a8" stop-opacity="0"/>
    </radialGradient>
  </defs>
  <rect class="backdrop" x="-400" width="800" height="560"/>
  <rect class="boards" x="-400" y="556" width="800" height="74"/>
  for plank in -9..=9 {
    <line class="seam" x1={plank * 46} y1="556" x2={plank * 60} y2="630"/>
  }
  <rect class="apron" x="-400" y="628" width="800" height="72"/>
  <path class="braid" d="M-400 629 H400"/>
}

// A line for each height, at the level where such a throw peaks.
pub view HeightLines() {
  for height in 1..=max_height {
    <g class="height-line height-{height}" transform="translate(0 {motion.peak_level(height)})">
      <line x1="-310" x2="310"/>
      for x in [-328, 328] {
        <text x={x}>{height}</text>
      }
    </g>
  }
}

pub view Spotlight() {
  <path d="M-40 0 H40 L150 596 H-150 Z" fill="url(#beam)"/>
  <ellipse class="pool" cy="597" rx="151" ry="24"/>
}

pub view Curtain(is_down: Bool) {
  <g class="curtain" class.down={is_down}>
    <rect x="-400" width="800" height="622" fill="url(#velvet)"/>
    <path class="braid" d="M-400 590 H400 M-400 612 H400"/>
    <path class="fringe" d="M-400 620 H400"/>
    <path class="braid" d="M-130 0 V230 M130 0 V230"/>
    <rect class="sign" x="-205" y="225" width="410" height="150" rx="14"/>
    <text class="sign-small" y="277">"INTERMISSION"</text>
    <text class="sign-large" y="332">"What did she throw?"</text>
  </g>
}

pub view Proscenium() {
  for side in [-1, 1] {
    <g transform="scale({side} 1)">
      <path d="M400 0 H338 Q346 330 384 440 Q358 520 352 630 H400 Z" fill="url(#velvet)"/>
      <path class="braid" d="M380 436 L400 446 M380 442 L400 452"/>
    </g>
  }
  for swag in -2..=2 {
    <g transform="translate({swag * 160} 0)">
      <path class="swag" d="M-82 -4 V12 Q0 76 82 12 V-4 Z"/>
      <path class="fold" d="M-70 4 Q0 54 70 4 M-48 0 Q0 30 48 0"/>
      <path class="braid" d="M-80 13 Q0 76 80 13 v18"/>
    </g>
  }
  for lamp in -4..=4 {
    <circle cx={lamp * 84} cy="626" r="34" fill="url(#glow)"/>
    <path class="lamp" d="M{lamp * 84 - 11} 630 a11 11 0 0 1 22 0"/>
  }
}

pub view Audience(is_cheering: Bool) {
  <g class="audience" class.cheering={is_cheering}>
    for seat in 0..15 {
      <g transform="translate({seat * 55 - 385} {680 + seat * 7 % 11})">
        <g class="spectator" style.animation-delay="{seat * 130 % 400}ms">
          <circle r="16"/>
          <ellipse cy="38" rx="30" ry="27"/>
          match seat * 3 % 5 {
            0 => <path d="M-22 -6 v-4 h9 l-2 -22 h30 l-2 22 h9 v4 Z"/>
            1 => <circle cy="-19" r="8"/>
            2 => <path d="M-27 -5 Q0 -34 27 -5 Z M6 -16 Q10 -38 26 -36 Q22 -20 6 -16"/>
            else => <ellipse cy="2" rx="20" ry="5"/>
          }
        </g>
      </g>
    }
  </g>
}
