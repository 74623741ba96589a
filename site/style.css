@import "stet/look";
@palette { color: #35c4cf; gray: cool }

:root { --radius: 10px; --mud: #e0a060; --restore: #ff8ae6; }
html, body { height: 100%; overflow: hidden; background: #10303c; }
canvas { position: fixed; inset: 0; width: 100%; height: 100%; touch-action: none; cursor: crosshair; outline: none; }

/* The panels float over the map, and the pointer reaches it through the gaps between them. */
.hud {
  position: fixed;
  inset: 0;
  padding: 14px;
  display: grid;
  gap: 10px;
  grid-template: "heading heading menu" minmax(5.5rem, auto) "clearing clearing clearing" 1fr "left toolbar right" auto / 1fr auto 1fr;
  pointer-events: none;
  user-select: none;
  font-variant-numeric: tabular-nums;
}
/* The camera fits the river to this gap. The row above has room for the heading's longest
   message, so the map stays put as that changes. */
.clearing { grid-area: clearing; }
.panel {
  padding: 10px 14px;
  border-radius: 14px;
  background: rgb(7 24 33 / 0.82);
  box-shadow: 0 4px 18px rgb(0 0 0 / 0.25), inset 0 0 0 1px rgb(255 255 255 / 0.08);
}

.heading { grid-area: heading; place-self: start; max-width: 40rem; }
.heading h1 { display: inline-block; margin: 0 0.7rem 0 0; font: italic 600 1.35rem Georgia, serif; }
.heading p { margin: 2px 0 0; }
.phase { color: var(--primary-text); font-size: 0.85rem; white-space: nowrap; }

.toolbar {
  grid-area: toolbar;
  align-self: end;
  display: flex;
  flex-wrap: wrap;
  gap: 8px 14px;
  align-items: center;
  justify-content: center;
  pointer-events: auto;
}
/* Each name is under its icon, and the group's rim lies in the gaps around it. That keeps the
   toolbar small enough to leave the lineup in sight in a short window, such as 568 by 320. */
.tools { display: grid; grid-template-columns: repeat(3, 1fr); width: 10.75rem; margin-block: -3px; }
.tools button { flex-direction: column; gap: 1px; height: 2rem; padding: 0; font-size: 0.75rem; line-height: 1; }
.tools svg { width: 1rem; height: 1rem; }
@media (pointer: coarse) {
  .tools { width: 12.25rem; }
  .tools button { gap: 3px; height: 2.75rem; font-size: 0.8125rem; }
  .tools svg { width: 1.25rem; height: 1.25rem; }
}
.gauge { display: grid; grid-template-rows: auto 16px; gap: 0; align-items: center; width: 5rem; font-size: 0.75rem; font-weight: 400; }
.gauge input { width: 100%; min-height: 0; height: 16px; margin: 0; }
.barge { width: 7.4rem; white-space: nowrap; }
.bar { position: relative; height: 7px; border-radius: 4px; background: rgb(255 255 255 / 0.14); }
.bar > div { height: 100%; border-radius: inherit; background: var(--mud); }

.rides { grid-area: left; place-self: end start; width: min(100%, 19rem); margin: 0; list-style: none; font-size: 0.8rem; }
.rides li { display: grid; grid-template-columns: 2.6rem 1fr 3.2rem 4.4rem; align-items: center; gap: 4px; margin: 0; color: var(--muted-foreground); }
.rides .up { color: white; font-weight: 600; }
.rides .meters { text-align: right; }
.rides .ending { font-size: 0.72rem; text-align: right; white-space: nowrap; }
.rides i { position: absolute; top: -2px; width: 2px; height: 11px; background: white; }

.side-view { grid-area: right; place-self: end; width: min(100%, 19rem); }
.side-view svg { display: block; width: 100%; border-radius: 0 0 6px 6px; }
.side-view .water { fill: #2fa9ba; }
.side-view .bed { fill: #8a6a45; }
.side-view dl { display: grid; grid-template-columns: 6fr 5fr 5fr; gap: 0; margin: 6px 0 0; font-size: 0.72rem; white-space: nowrap; }
.side-view dl > div { display: block; }
.side-view dl > :last-child { text-align: right; }
.side-view dd { margin: 0; }

.menu { grid-area: menu; place-self: start end; display: flex; gap: 4px; padding: 8px; pointer-events: auto; }
.menu select { width: auto; }
/* This takes a line of its own, and makes the menu no wider. */
.menu:has(.show-all) { flex-wrap: wrap; }
.show-all { width: 0; min-width: 100%; }
.show-all button { width: 100%; }
.toolbar [aria-pressed=true] { color: var(--primary-text); }
.toolbar .restore[aria-pressed=true] { color: var(--restore); }
dialog { width: min(54rem, 94vw); max-width: none; pointer-events: auto; }
dialog h2 { outline: none; }

/* In a smaller window, the figures move up out of the toolbar's way. */
@media (max-width: 1240px) {
  .hud { grid-template: "heading menu" minmax(5.5rem, auto) "clearing clearing" 1fr "left right" auto "toolbar toolbar" auto / 1fr auto; }
  .toolbar { justify-self: center; }
  .side-view { width: 19rem; }
}

/* On a phone, the map needs the room, so only the rides' lengths are kept. */
@media (max-width: 700px), (max-height: 600px) {
  .hud { padding: 6px; gap: 6px; grid-template: "heading menu" minmax(min(7.25rem, 25vh), auto) "clearing clearing" 1fr "left left" auto "toolbar toolbar" auto / 1fr auto; }
  .panel { padding: 6px 10px; }
  .heading { font-size: 0.75rem; line-height: 1.3; }
  .heading h1 { font-size: 1rem; }
  .menu { flex-wrap: wrap; justify-content: end; gap: 0; max-width: max(9rem, 32vw); padding: 4px; }
  .toolbar { gap: 6px 10px; }
  .rides { display: flex; gap: 10px; justify-self: center; width: auto; padding: 3px 10px; font-size: 0.7rem; }
  .rides li { display: grid; grid-template-columns: none; justify-items: center; gap: 0; min-width: 2.8rem; line-height: 1.2; }
  .rides .bar, .rides .ending, .side-view, .hud:has(.barge) .rides { display: none; }
}

/* On a phone that's on its side, a third line of the menu would reach the finish. */
@media (max-height: 600px) and (min-width: 420px) and (orientation: landscape) {
  .menu:has(.show-all) { max-width: none; }
}

td .badge { margin-left: 0.5rem; white-space: normal; }
.tides .tide { white-space: normal; }
.tides :is(.tide, th:first-child) { text-align: left; }
.tides th:first-child button { flex-direction: row; }

/* The table gives way to the picked tide's rides, so that they're in sight even on a phone. */
dialog:has(.tides) { display: flex; flex-direction: column; width: min(58rem, 94vw); }
.tides { max-height: 60vh; }
dialog:has(.picked) .tides { min-height: 5rem; }
.tides .row-link { scroll-margin-bottom: 6px; }
.picked { outline: none; font-size: 0.875rem; }
.picked button { padding-inline: 10px; font-size: inherit; }
.picked + footer { margin-top: 0; padding-top: 8px; }
.picked h3 { margin: 0; }
.picked ul { display: grid; grid-template-columns: repeat(auto-fill, minmax(14rem, 1fr)); gap: 2px 2rem; margin: 6px 0 12px; padding: 0; list-style: none; }
.picked li { display: grid; grid-template-columns: 3rem 4rem 1fr; gap: 0.75rem; margin: 0; white-space: nowrap; }
.picked .meters { text-align: right; }
