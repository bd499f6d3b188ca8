// Pictures of roses.
import ./round { Roses, most_roses }

pub view Bloom() {
  <path d="M0 8 Q-12 18 -19 9 Q-10 3 0 8 Q10 3 19 9 Q12 18 0 8" fill="#3f9b52"/>
  <path
    d="M0 -15 Q10 -17 12 -8 Q19 -1 11 6 Q8 14 0 11 Q-8 14 -11 6 Q-19 -1 -12 -8 Q-10 -17 0 -15"
    fill="#e5324b"
  />
  <path
    d="M0 -2 a2.5 2.5 0 0 1 4 2 a5 5 0 0 1 -9 -3 a7 7 0 0 1 14 0 a9.5 9.5 0 0 1 -17 6"
    fill="none"
    stroke="#8f1226"
    stroke-width="1.8"
    stroke-linecap="round"
  />
}

// A place for each rose that an act can win, with the missing ones marked. roses.css fades those,
// except on a ticket, where program.css outlines them.
pub view RoseRow(count: Roses) {
  <svg
    class="rose-row"
    viewBox="-21 -19 {42 * most_roses} 38"
    role="img"
    aria-label={count.with_noun("rose", "roses")}
  >
    for place in 0..most_roses {
      <g class.missing={place >= count} transform="translate({42 * place} 0)"><Bloom/></g>
    }
  </svg>
}

// The roses that the audience throws on to the stage.
pub view ThrownRoses(count: Roses) {
  for rose in 0..count {
    <g transform="translate({[0, -275, 275][rose]} 585)">
      <g class="thrown-rose" style.animation-delay="{900 + 450 * rose}ms">
        <path d="M0 0 Q24 16 56 12" fill="none" stroke="#3f9b52" stroke-width="4"/>
        <g transform="rotate(-65)"><Bloom/></g>
      </g>
    </g>
  }
}
