// The props' pictures. Each is about 50 across, and is centered on the origin.
import ./props { Prop }

pub view PropArt(prop: Prop) {
  <g
    class="prop-{prop.name}"
    stroke="#2b1719"
    stroke-width="1.6"
    stroke-linejoin="round"
    stroke-linecap="round"
  >
    match prop {
      :shoe => <Shoe/>
      :turnip => <Turnip/>
      :teapot => <Teapot/>
      :herring => <Herring/>
      :duck => <Duck/>
      :umbrella => <Umbrella/>
      :cheese => <Cheese/>
      :clock => <AlarmClock/>
      :teeth => <Teeth/>
      :cactus => <Cactus/>
      :sock => <Sock/>
      :loaf => <Loaf/>
    }
  </g>
}

view Shoe() {
  <path fill="#c9773a" d="M-22 -19 Q-12 -15 -3 -19 Q-1 -3 12 -2 Q26 -1 25 12 H-23 Z"/>
  <path fill="#f0d2a0" d="M-24 11 H26 V17 H-2 L-10 15 V20 H-24 Z"/>
  <path fill="none" stroke="#fff6e0" stroke-width="2" d="M-8 -11 l7 -2 M-6 -5 l7 -3 M-1 0 l6 -4"/>
  <path fill="none" d="M14 -2 Q9 4 11 11"/>
}

view Turnip() {
  <path
    fill="#62b84f"
    d="M0 -9 Q-20 -14 -15 -28 Q-6 -26 -3 -17 Q-7 -28 1 -33 Q8 -27 3 -17 Q8 -27 17 -26 Q18 -13 0 -9"
  />
  <path fill="#fff6e6" d="M0 -12 C24 -12 24 15 5 20 L0 29 L-4 20 C-24 15 -24 -12 0 -12"/>
  <path fill="#b65ac2" d="M-18 3 Q-17 -12 0 -12 Q17 -12 18 3 Q9 8 1 3 Q-9 8 -18 3"/>
  <path fill="none" stroke="#c9b293" d="M-8 11 h6 M3 14 h5"/>
}

view Teapot() {
  <path fill="none" stroke="#eef5ff" stroke-width="4" d="M-16 -5 C-31 -9 -30 11 -15 11"/>
  <path fill="#eef5ff" d="M14 1 Q21 1 23 -10 H29 Q27 13 13 14 Z"/>
  <circle fill="#4b83dd" cy="-18" r="3.5"/>
  <path fill="#eef5ff" d="M-11 -10 Q0 -20 11 -10 C23 -2 20 14 10 19 H-10 C-20 14 -23 -2 -11 -10 Z"/>
  <path
    fill="none"
    stroke="#4b83dd"
    stroke-width="3"
    d="M-10 -9 H10 M-13 5 q3 -6 6.5 0 t6.5 0 t6.5 0 t6.5 0"
  />
}

view Herring() {
  <path fill="#d9473f" d="M-14 0 L-29 -12 L-25 0 L-29 12 Z M-6 -9 L-3 -19 L10 -10 Z"/>
  <path fill="#f97a62" d="M-19 0 Q8 -24 29 0 Q8 24 -19 0"/>
  <path fill="none" d="M13 -8 Q8 0 13 8 M3 -5 q-3 3 0 5 q-3 3 0 5 M-5 -3 q-3 3 0 6"/>
  <circle fill="#fff" cx="19" cy="-2" r="2.6"/>
}

view Duck() {
  <path fill="#ff8a2a" d="M16 -14 L28 -11 Q25 -4 15 -6 Z"/>
  <path
    fill="#ffd930"
    d="M-24 -6 Q-13 2 -1 -2 A12 12 0 1 1 15 -2 C28 10 16 21 -2 21 C-19 21 -25 9 -24 -6"
  />
  <path fill="#f5b70f" d="M-12 6 Q-6 19 7 8"/>
  <circle fill="#2b1719" cx="10" cy="-13" r="1.3"/>
}

view Umbrella() {
  <path fill="none" stroke="#f0d2a0" stroke-width="3.5" d="M0 -26 V20 a5 5 0 0 1 -10 0"/>
  <path fill="#2fc1b0" d="M-26 2 C-24 -29 24 -29 26 2 q-9 -6 -17 0 q-9 -6 -18 0 q-8 -6 -17 0"/>
  <path fill="#e6fff9" d="M0 -21 Q10 -14 9 2 q-9 -6 -18 0 Q-10 -14 0 -21"/>
}

view Cheese() {
  <path fill="#ffe792" d="M-25 0 L9 -19 Q21 -15 24 -5 Z"/>
  <path fill="#ffc23d" d="M-25 0 L24 -5 V15 L-25 19 Z"/>
  <g fill="#d68a17" stroke="none">
    <circle cx="-14" cy="10" r="3.5"/>
    <circle cx="1" cy="5" r="3"/>
    <circle cx="13" cy="8" r="4.5"/>
  </g>
}

view AlarmClock() {
  <path
    fill="#ffd35c"
    d="M-22 -9 A9 9 0 0 1 -7 -21 Z M22 -9 A9 9 0 0 0 7 -21 Z M-13 14 l-4 10 l10 -5 Z M13 14 l4 10 l-10 -5 Z"
  />
  <circle fill="#ee4553" cy="2" r="19"/>
  <circle fill="#fffaf0" cy="2" r="14"/>
  <path fill="none" stroke-width="2.2" d="M0 -8 V2 L7 6"/>
}

view Teeth() {
  <path fill="#fff" d="M-20 -9 H20 V-1 H-20 Z M-18 3 H18 V11 H-18 Z"/>
  <path fill="none" stroke-width="1" d="M-13 -8 v18 M-7 -8 v18 M0 -8 v18 M7 -8 v18 M13 -8 v18"/>
  <path fill="#ff8fab" d="M-23 -8 C-24 -22 24 -22 23 -8 Z M-21 10 C-21 23 21 23 21 10 Z"/>
}

view Cactus() {
  <path
    fill="none"
    stroke="#4fc46a"
    stroke-width="7"
    d="M-15 -16 Q-16 -4 -4 -4 M15 -20 Q16 -8 4 -9"
  />
  <path fill="#4fc46a" d="M-7 8 V-19 a7 7 0 0 1 14 0 V8 Z"/>
  <path fill="#e57a48" d="M-14 6 H14 V12 H11 L9 26 H-9 L-11 12 H-14 Z"/>
  <path fill="none" stroke-width="1" d="M-2 -17 v3 M2 -10 v3 M-2 -3 v3 M-11 12 H11"/>
  <circle fill="#ff8fd0" cy="-26" r="3.5"/>
}

view Sock() {
  <path fill="#a98bf5" d="M-17 -25 H3 V1 L17 8 C28 15 19 28 9 24 L-11 15 Q-18 11 -17 2 Z"/>
  <path
    fill="#fff6e0"
    d="M-18 -26 H4 V-19 H-18 Z M-17 -12 H3 V-7 H-17 Z M17 8 C28 15 19 28 9 24 Q9 13 17 8 M-17 2 Q-6 4 -9 16 Q-18 12 -17 2"
  />
}

view Loaf() {
  <path fill="#e6a85a" d="M-27 6 C-27 -20 27 -20 27 6 Q27 15 15 15 H-15 Q-27 15 -27 6"/>
  <path fill="none" stroke="#fff0cc" stroke-width="3.5" d="M-15 3 l5 -9 M-3 2 l5 -10 M9 3 l5 -9"/>
}
