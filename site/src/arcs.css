.arcs {
  --rung: 2.4rem;

  display: flex;
  box-sizing: content-box;
  height: calc(8 * var(--rung));
  padding: 0.5rem 0.7rem;
  border-radius: 10px;
  background: var(--backdrop);
  user-select: none;
}

.scale { display: flex; flex-direction: column-reverse; width: 1.2rem }
.scale span { color: var(--tint); font-size: 0.8rem; font-weight: 700; line-height: var(--rung) }

.heights { display: flex; flex: 1; touch-action: none }

.arc {
  position: relative;
  flex: 1;
  background: radial-gradient(circle, #fff3 1px, #0000 1.2px) 0 0 / 7px var(--rung);
}

.arc svg, .arc input { position: absolute; inset: 0; width: 100%; height: 100% }

.arc path {
  fill: var(--tint);
  fill-opacity: 0.14;
  stroke: var(--tint);
  stroke-width: 4;
  stroke-linecap: round;
  vector-effect: non-scaling-stroke;
}

.knob {
  position: absolute;
  left: calc(50% - var(--rung) / 2);
  width: var(--rung);
  border-radius: 50%;
  background: var(--tint);
  font-size: 1.1rem;
  font-weight: 800;
  line-height: var(--rung);
  text-align: center;
  pointer-events: none;
}

/* The slider's thumb is invisible, and one rung high, so that it lies just over the knob. */
.arc input {
  margin: 0;
  outline: none;
  background: none;
  appearance: none;
  writing-mode: vertical-lr;
  direction: rtl;
  cursor: ns-resize;
  touch-action: none;
}

input::-webkit-slider-runnable-track { background: none }
input::-webkit-slider-thumb { width: 3.5rem; height: var(--rung); opacity: 0; appearance: none }
input::-moz-range-thumb { width: 3.5rem; height: var(--rung); border: 0; opacity: 0 }

input:hover + .knob { scale: 1.1 }
input:focus-visible + .knob { outline: 2px solid #fff; outline-offset: 2px }

.remark { display: grid }
.remark::after { content: attr(data-longest); visibility: hidden }
.remark > :global(p), .remark::after { grid-area: 1 / 1 }

@media (max-width: 52rem), (max-height: 47rem) {
  .arcs { --rung: 1.7rem }
}
