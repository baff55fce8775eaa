.scene {
  --sky-top: light-dark(#b9def2, #0d1b33);
  --sky-low: light-dark(#fdf3dc, #3a3a5c);
  --foothill: light-dark(#4d8a58, #16302b);
  --steel: light-dark(#2b3a48, #d5dee6);
  --around: 23rem;
  margin: 0;
}

/* A range has more above and below its picture, which should still fit in the window. */
.scene:has(.heights) { --around: 28rem; }

.heading { display: flex; flex-wrap: wrap; align-items: center; justify-content: space-between; gap: 0.4rem 1rem; min-height: 2.4rem; padding: 0 var(--inset) 0.6rem; }
.switches { display: flex; flex-wrap: wrap; gap: 0.4rem 1.25rem; }
.switches:empty { display: none; }

.givens { display: flex; flex-wrap: wrap; gap: 0.25rem 1.5rem; margin: 0; }
.givens div { display: flex; gap: 0.45rem; align-items: baseline; }
.givens dt { color: var(--muted-foreground); font-weight: 400; }
.givens dd { margin: 0; font-weight: 650; }
.stopped .flow-rate dd { padding: 0 0.55rem; border-radius: 1rem; background: #b3261e; color: white; }

.picture {
  position: relative;
  height: clamp(19rem, 100dvh - var(--around), 34rem);
  box-sizing: content-box;
  border-bottom: 1.5rem solid var(--foothill);
  container-type: size;
  isolation: isolate;
  background: linear-gradient(var(--sky-top), var(--sky-low) 75%);
  user-select: none;
}

.sky, .sun, .cloud, .level, .hills, .fitting, .pump, .boost, .height { position: absolute; }

.sky { inset: 0; overflow: hidden; }

.sun {
  top: 9%;
  right: 11%;
  width: 3.25rem;
  aspect-ratio: 1;
  border-radius: 50%;
  background: light-dark(#fff8dc, #e8e6d8aa);
  box-shadow: 0 0 3rem 1.25rem light-dark(#fff4c4cc, #e8e6d822);
}

.cloud { width: 7rem; height: 1.4rem; border-radius: 1rem; background: white; opacity: 0.6; }
.cloud::before, .cloud::after { content: ""; position: absolute; bottom: 0.3rem; aspect-ratio: 1; border-radius: 50%; background: inherit; }
.cloud::before { left: 1.2rem; width: 2.7rem; }
.cloud::after { left: 3.4rem; width: 2rem; }
.cloud.near { top: 15%; left: 22%; }
.cloud.far { top: 29%; left: 63%; scale: 0.65; }

.level {
  inset-inline: 0;
  padding-left: 0.4rem;
  border-bottom: 1px solid light-dark(#1b3a5714, #ffffff14);
  translate: 0 -100%;
  color: light-dark(#27425a, #b4c3d8);
  font-size: 0.7rem;
}

.hills { inset: 0; width: 100%; height: 100%; }
.hills path { vector-effect: non-scaling-stroke; }
.ridge.far { fill: light-dark(#9dbdd044, #56608a44); }
.ridge.near { fill: light-dark(#8fb8a855, #34505f77); }
.hilltop { stop-color: light-dark(#a9c873, #3f6b4c); }
.foothill { stop-color: var(--foothill); }
.contour { fill: none; stroke: light-dark(#ffffff26, #ffffff0f); }

.tree {
  position: absolute;
  width: 0.9rem;
  height: 1.4rem;
  translate: -50% -100%;
  background: light-dark(#24603a66, #081a1599);
  clip-path: polygon(50% 0, 82% 45%, 68% 45%, 100% 85%, 58% 85%, 58% 100%, 42% 100%, 42% 85%, 0 85%, 32% 45%, 18% 45%);
}

.wide { --bore: 15px; }
.medium { --bore: 10px; }
.narrow { --bore: 6px; }
.pipe { fill: none; stroke: var(--steel); stroke-width: var(--bore); }

.current {
  fill: none;
  stroke: light-dark(#8fdcff, #1668b8);
  stroke-width: 2.5px;
  stroke-dasharray: 7 9;
  stroke-linecap: round;
  animation: run 0.7s linear infinite;
}

.stopped .current { stroke-dasharray: none; animation: none; }

.fitting {
  display: grid;
  place-items: center;
  width: var(--size, 1.5rem);
  aspect-ratio: 1;
  translate: -50% -50%;
  border: 2px solid white;
  border-radius: 0.4rem;
  background: #2b3a48;
  color: white;
}

.fitting :global(svg) { width: 80%; height: 80%; }
.stopped .valve { background: #b3261e; }

.pump { bottom: -1.35rem; border-left: 1.5px dotted #ffffffb0; }
.pump .fitting { --size: 1.9rem; border-radius: 50%; background: #6d43c0; }
.pump :global(svg) { animation: spin 2.4s linear infinite; }

.boost {
  bottom: 0;
  translate: -50%;
  padding: 0.1rem 0.6rem;
  border-radius: 1rem;
  background: #6d43c0;
  color: white;
  font-size: 0.8rem;
  font-weight: 600;
  line-height: 1.25;
  white-space: nowrap;
}

.height {
  display: grid;
  justify-items: center;
  translate: min(-50%, var(--room-right) * 1cqw - 100% - 3px) 1.05rem;
  padding: 0.15rem 0.4rem;
  border-radius: 0.4rem;
  background: light-dark(#fffdf5e6, #0e1a1fd9);
  font-size: 0.85rem;
  line-height: 1.1;
  white-space: nowrap;
}

.height b { color: var(--height); }
.height small { font-size: 0.7rem; }

.ruler { position: relative; height: 1.6rem; color: var(--muted-foreground); font-size: 0.75rem; }
.ruler span { position: absolute; translate: -50%; white-space: nowrap; }
.ruler span::before { content: ""; display: block; width: 1px; height: 0.35rem; margin: auto; background: currentColor; }

.heights { padding-bottom: 0.4rem; color: var(--height); font-size: 0.85rem; line-height: 1.25; text-align: center; }
.heights ol { position: relative; height: 1.25em; margin: 0; padding: 0; list-style: none; }
.heights li { position: absolute; margin: 0; translate: -50%; }
.heights small { color: inherit; font-size: 0.75rem; }

.sections { display: flex; margin: 0; padding-bottom: 0.5rem; list-style: none; font-size: 0.85rem; }

.sections li {
  position: relative;
  display: flex;
  flex-basis: 0;
  align-content: start;
  min-width: 0;
  flex-wrap: wrap;
  justify-content: center;
  align-items: baseline;
  gap: 0 0.5rem;
  margin: 0;
  padding-top: 1.15rem;
  line-height: 1.25;
  white-space: nowrap;
}

.sections li::before {
  content: "";
  position: absolute;
  inset: calc(8px - var(--bore) / 2) 1px auto;
  height: var(--bore);
  border-radius: 2px;
  background: var(--steel);
}

.sections b { color: var(--friction); }
.sections small { font-size: inherit; font-style: italic; }

@keyframes run { to { stroke-dashoffset: -16; } }
@keyframes spin { to { rotate: 1turn; } }

@media (prefers-color-scheme: dark) {
  .cloud { opacity: 0.08; }
}

@media (max-width: 44rem) {
  .givens { width: 100%; justify-content: space-between; gap: 0.25rem 0.75rem; }
  .givens div { flex-direction: column; gap: 0; font-size: 0.85rem; }
  .picture { height: 19rem; }
  .wide { --bore: 11px; }
  .medium { --bore: 8px; }
  .narrow { --bore: 5px; }
  .fitting, .pump .fitting { --size: 1.25rem; }
  .boost { padding-inline: 0.25rem; font-size: 0.7rem; }
  .boost .word { display: none; }
  .height { padding-inline: 0.2rem; font-size: 0.7rem; }
  .sections, .heights, .heights small { font-size: 0.7rem; }
  .sections li { flex-flow: column; align-items: center; justify-content: start; }
  .tree { scale: 0.65; }
  .level { padding-left: 0.15rem; font-size: 0.6rem; }
}
