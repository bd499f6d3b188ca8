// The two jugglers' bodies, in the coordinates of motion.stet.
import ./motion { Point }

pub table Artist | billing: Str      | sleeve: Literal {
  madame         | "Madame Parabola" | "#c7336b"
  wilf           | "Wilf"            | "#e9dfc6"
}

const skin: Literal = "#f2c29b"
const ink: Literal = "#2b1719"
const gold: Literal = "#e8b84e"

// The knees give by `dip` on each catch, and the eyes follow `watched`.
pub view Body(artist: Artist, dip: F64, watched: Point, is_dismayed: Bool) {
  <ellipse cy="603" rx="62" ry="9" fill="#000" opacity="0.3"/>
  if artist == :madame { <Stockings/> } else { <Trousers/> }
  <g transform="translate(0 {dip})">
    if artist == :madame { <Gown/> } else { <Jersey/> }
    <Face watched={watched} is_dismayed={is_dismayed}/>
    if artist == :madame { <TopHat/> } else { <Bowler/> }
  </g>
}

// `hold` is where an object in the hand would be.
pub view Arm(artist: Artist, hold: Point) {
  side = hold.x.sign()
  shoulder = Point { x: 22.0 * side, y: 432.0 }
  elbow = Point { x: 66.0 * side - hold.x * 0.18, y: hold.y + 26.0 }
  palm = Point { x: hold.x, y: hold.y + 22.0 }

  <path
    d="M {shoulder.written()} Q {elbow.written()} {palm.written()}"
    fill="none"
    stroke={artist.sleeve}
    stroke-width="13"
    stroke-linecap="round"
  />
  <path
    transform="translate({palm.written()})"
    d="M-15 -8 Q-11 -12 -7 -4 H7 Q11 -12 15 -8 Q17 9 0 9 Q-17 9 -15 -8"
    fill="#fff"
    stroke={ink}
    stroke-width="1.5"
  />
}

view Face(watched: Point, is_dismayed: Bool) {
  glance = (watched.y - 384.0).atan2(watched.x)

  <rect x="-7" y="404" width="14" height="20" rx="6" fill="#dba57c"/>
  <ellipse cy="387" rx="25" ry="27" fill={skin}/>
  for side in [-1, 1] {
    x = F64(side) * 10.0
    <circle cx={x * 1.6} cy="397" r="5" fill="#ef8f80" opacity="0.7"/>
    <ellipse cx={x} cy="384" rx="6" ry="7" fill="#fff"/>
    <circle cx={x + 2.6 * glance.cos()} cy={384.0 + 3.4 * glance.sin()} r="3" fill={ink}/>
  }
  <ellipse cy="393" rx="3.5" ry="3" fill="#dd8f6f"/>
  if is_dismayed {
    <ellipse cy="404" rx="5" ry="6" fill="#6d1622"/>
  } else {
    <path d="M-8 400 Q0 412 8 400 Q0 403 -8 400" fill="#a01c2e"/>
  }
}

view Stockings() {
  <path d="M-12 540 V592 M12 540 V592" stroke="#fbf1da" stroke-width="12"/>
  <path d="M-12 540 V592 M12 540 V592" stroke={ink} stroke-width="12" stroke-dasharray="6"/>
  <path
    d="M-5 586 V603 H-34 Q-33 594 -19 592 V586 Z M5 586 V603 H34 Q33 594 19 592 V586 Z"
    fill={gold}
  />
}

view Gown() {
  <path d="M-24 366 C-44 376 -42 414 -20 412 H20 C42 414 44 376 24 366 Z" fill="#5b2f22"/>
  <path d="M-16 474 Q-50 500 -54 548 Q0 566 54 548 Q50 500 16 474 Z" fill="#8e1f55"/>
  <path
    d="M-9 476 Q-30 510 -34 553 L-17 556 Q-14 510 -4 476 M9 476 Q30 510 34 553 L17 556 Q14 510 4 476"
    fill="#c7336b"
  />
  <path
    d="M-54 548 Q0 566 54 548"
    fill="none"
    stroke={gold}
    stroke-width="5"
    stroke-linecap="round"
  />
  <path d="M-27 426 Q-18 418 -9 419 Q0 430 9 419 Q18 418 27 426 L16 478 H-16 Z" fill="#c7336b"/>
  <path
    d="M-12 440 H12 M-10 450 H10 M-8 460 H8 M-16 476 H16"
    stroke={gold}
    stroke-width="3.5"
    stroke-linecap="round"
  />
}

view TopHat() {
  <path d="M-26 384 Q-28 358 0 358 Q28 358 26 384 Q16 372 4 368 Q-12 376 -26 384" fill="#5b2f22"/>
  <g transform="rotate(-7 0 364)">
    <path d="M14 356 Q16 322 42 316 Q42 344 14 356" fill="#fbf1da"/>
    <path d="M-17 362 L-21 326 Q0 320 21 326 L17 362 Z" fill="#8e1f55"/>
    <path d="M-18 354 H18" stroke={gold} stroke-width="7"/>
    <ellipse cy="362" rx="32" ry="5" fill="#c7336b"/>
  </g>
}

view Trousers() {
  <path d="M-15 570 V594 M15 570 V594" stroke="#ffe05c" stroke-width="10"/>
  <path d="M-27 486 Q-40 530 -27 578 H-4 L0 526 L4 578 H27 Q40 530 27 486 Z" fill="#2f8f8a"/>
  <rect x="10" y="536" width="14" height="15" fill="#e6a85a" transform="rotate(8 17 543)"/>
  <path
    d="M-8 590 V603 H-50 C-54 584 -30 586 -22 591 Z M8 590 V603 H50 C54 584 30 586 22 591 Z"
    fill="#d9473f"
  />
}

view Jersey() {
  <path d="M-20 366 l-17 5 l8 5 l-9 8 l14 4 H24 l14 -4 l-9 -8 l8 -5 l-17 -5 Z" fill="#e57a2e"/>
  <path d="M-26 426 Q0 414 26 426 L27 490 H-27 Z" fill="#e9dfc6"/>
  <path
    d="M-26 438 H26 M-26 452 H26 M-26.5 466 H26.5 M-27 480 H27"
    stroke="#d9473f"
    stroke-width="6"
  />
  <path d="M-16 422 L-14 492 M16 422 L14 492" stroke="#1f6663" stroke-width="6"/>
  <path d="M-13 415 L13 429 V415 L-13 429 Z" fill="#ffe05c"/>
}

view Bowler() {
  <g transform="rotate(8 0 364)">
    <path d="M-20 365 C-23 330 23 330 20 365 Z" fill="#8a5a36"/>
    <path d="M-20 360 H20" stroke={ink} stroke-width="5"/>
    <ellipse cy="366" rx="30" ry="4.5" fill="#a06c42"/>
  </g>
}
