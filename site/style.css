@import "stet/look";
@palette { color: #35c4c8; gray: cool }

html, body { margin: 0; }
.pictures { height: 100dvh; min-width: 0; }

/* The two pictures, and the words that float over them. */
.picture { container-type: size; position: relative; height: 100%; overflow: hidden; color: white; background: #0a3572; user-select: none; }
.picture canvas { position: absolute; inset: 0; width: 100%; height: 100%; }
#map { touch-action: none; cursor: crosshair; outline-offset: -3px; }
.no-gpu { position: absolute; top: 45%; left: 50%; translate: -50%; }

.caption { position: absolute; top: 0.75rem; left: 0.75rem; display: grid; gap: 0.25rem; max-width: 14rem; pointer-events: none; font-variant-numeric: tabular-nums; }
.caption h2 { margin: 0; font: 1.5rem/1.1 Georgia, "Liberation Serif", serif; text-shadow: 0 1px 6px #020a18; }
.caption, #hint { padding: 0.5rem 0.7rem; border-radius: 0.5rem; background: #08142699; }
#year, #counts { color: #f6e7bd; }
#ending { font-weight: bold; }
.tools { position: absolute; left: 0.75rem; bottom: 0.6rem; display: grid; justify-items: start; gap: 0.5rem; max-width: 14rem; pointer-events: none; }
.tools .segmented { display: grid; height: auto; background: #081426cc; pointer-events: auto; }
.tools button { justify-content: start; min-height: 2rem; }
.picture p { margin: 0; font-size: 0.8rem; text-shadow: 0 1px 3px #020a18, 0 0 8px #020a18; }

.slice span, .key { position: absolute; padding: 0 0.35rem; border-radius: 0.5rem; font-size: 0.7rem; background: #06152b99; }
.slice .height { left: 0.3rem; translate: 0 -50%; }
.slice .span { right: 1.5rem; bottom: 0.25rem; }
.slice .uneven { top: 0.25rem; right: 0.3rem; }
.key { right: 1.5rem; bottom: 1.5rem; display: flex; gap: 0.6rem; margin: 0; list-style: none; }
.key li { display: flex; align-items: center; gap: 0.3rem; margin: 0; }
.key .store::before { padding: 0.3rem; outline: 1px solid #ffffff99; }
.slice::before, .slice::after { content: ""; position: absolute; z-index: 1; bottom: 0.45rem; padding: 5px; border-radius: 50%; }
.slice::before { left: 0.5rem; background: #ffc83c; }
.slice::after { right: 0.5rem; background: #c58cff; }

/* The panel. */
main { display: grid; grid-template-columns: 1fr 19.5rem; color: var(--foreground); background: #081426; }
aside { display: flex; flex-direction: column; gap: 0.9rem; box-sizing: border-box; height: 100dvh; padding: 1rem; overflow-y: auto; font-size: 0.85rem; }
aside > * { flex: none; }
aside section { display: grid; gap: 0.5rem; padding-top: 0.9rem; border-top: 1px solid #ffffff1c; }
aside footer { display: flex; gap: 0.5rem; margin-top: auto; }
aside .segmented { display: flex; width: 100%; }
.segmented { background: #11233f; }
.segmented [aria-pressed="true"] { background: #13688f; }
aside footer button, .ways button { background: #1a3358; }
aside button { flex: 1; }
dialog { background: #11233f; }
h1 { margin: 0; font: italic 1.35rem Georgia, "Liberation Serif", serif; color: #f6e7bd; }

/* There's room for all 26 stops from the start, so that the sea's chart never moves under a drag. */
aside #timeline { gap: 0.3rem; margin-top: -0.3rem; padding: 0; border: 0; }
#timeline p { margin: 0; font-variant-numeric: tabular-nums; white-space: nowrap; }
#stop-name { font-size: 0.75rem; }
.stops { display: grid; grid-template: repeat(3, 1.75rem) / repeat(9, 1fr); gap: 2px; padding: 3px; border-radius: 0.5rem; background: #11233f; }
.stops button { min-width: 0; min-height: 0; padding: 0; border-radius: 0.3rem; font-size: 0.65rem; text-align: center; color: #081426; }
.stops [aria-current="true"] { font-weight: bold; box-shadow: inset 0 0 0 2px #081426, 0 0 0 2px white; }
.ways { display: flex; gap: 0.5rem; }
.tip { pointer-events: none; }
aside svg[aria-disabled="true"] { opacity: 0.6; pointer-events: none; }

.reading { display: grid; grid-template-columns: auto 1fr 3rem; align-items: center; gap: 0.5rem; }
.reading > * { grid-column: auto; }
.reading input { width: 100%; min-width: 0; }
.reading :last-child { text-align: end; font-variant-numeric: tabular-nums; white-space: nowrap; }

#sea-chart { width: 100%; border-radius: 0.5rem; background: #11233f; cursor: ns-resize; touch-action: none; user-select: none; }
#sea-chart .water { fill: #13688f; }
#sea-chart .past { fill: #08142688; }
#sea-chart polyline { fill: none; stroke: #7fe6e6; stroke-width: 1.5; }
#sea-chart line { stroke: #ffffff44; stroke-dasharray: 3; }
#sea-chart circle { fill: white; stroke: #13688f; stroke-width: 2; }
#sea-chart .handle { fill: none; stroke: #f6e7bd; }
#sea-chart:not(:focus-visible) .handle { display: none; }
#sea-chart text { fill: #a9bdd6; font-size: 10.5px; }

aside .swell { grid-template-columns: 5rem 1fr; gap: 0 0.6rem; }
.swell .reading { grid-template-columns: 2.2rem 1fr 2.2rem; }
#swell-dial { grid-row: span 2; cursor: grab; touch-action: none; }
#swell-dial .face { fill: #11335f; stroke: #ffffff33; }
#swell-dial .atoll { fill: #35c8d4; stroke: #f6e7bd; stroke-width: 2.5; }
#swell-dial .knob { fill: white; }
#swell-dial path { fill: none; stroke: #7fe6e6; stroke-linecap: round; }

aside .budget { gap: 0.2rem; }
.budget p { display: flex; align-items: center; gap: 0.5rem; margin: 0; }
.budget b { margin-left: auto; font-variant-numeric: tabular-nums; }
.budget .bar { display: flex; height: 0.6rem; margin: 0.2rem 0; border-radius: 0.3rem; overflow: hidden; background: #11233f; }
.budget .bar div, .store::before { background: var(--swatch); }
.store::before { content: ""; padding: 0.35rem; border-radius: 0.2rem; }
.store b { font-weight: normal; }
.store-coral { --swatch: #ff5c8a; }
.store-basalt { --swatch: #4a3f47; }
.store-reef { --swatch: #e58a78; }
.store-rubble { --swatch: #9d8468; }
.store-sand { --swatch: #f6e7bd; }
.store-deep { --swatch: #4a78d0; }

@media (max-width: 46rem) {
  main { grid-template-columns: 1fr; }
  .pictures { height: 86dvh; }
  aside { height: auto; }
}

/* Where a column of tools would reach the caption, they first close up. */
@container (width > 30rem) and (26.5rem < height <= 28.6rem) {
  .tools button { min-height: 1.65rem; height: 1.65rem; }
}
/* On a small map the tools lie in a row. On a very short one, they take the bottom for themselves. */
@container (max-width: 30rem) or (max-height: 26.5rem) {
  .tools { grid-template-columns: minmax(0, 1fr); }
  .tools .segmented { display: flex; width: max-content; max-width: none; }
  .tools button { padding-inline: 0.5rem; }
}
/* On an upright phone, picture/viewpoint.stet keeps the island above the tools' 100 pixels. */
@container (max-width: 30rem) {
  .caption, #hint { gap: 0; padding-block: 0.25rem; line-height: 1.3; }
  .caption h2 { font-size: 1.25rem; }
  .tools { gap: 0.35rem; }
}
/* A narrow map only has room for the row if each name goes under its icon. */
@container (max-width: 26rem) {
  .tools button { flex-direction: column; justify-content: center; gap: 0; width: 3.2rem; padding: 0; font-size: 0.7rem; line-height: 1.2; }
}
@container (max-height: 20rem) {
  .caption .wide-only { display: none; }
}
@container (max-height: 16rem) {
  #hint { display: none; }
  /* Sand's stays, in the gap under the zoom buttons. */
  .tools { right: 0.5rem; max-width: none; }
  #hint.for-sand { display: block; position: absolute; right: 0; bottom: calc(100% + 0.2rem); box-sizing: border-box; max-width: min(100cqw - 14rem, 14rem); padding: 0.25rem 0.4rem; font-size: 0.7rem; line-height: 1.3; }
  .caption { gap: 0; padding-block: 0.25rem; line-height: 1.3; }
  .caption h2 { font-size: 1.1rem; }
  .zoom { position: absolute; top: 3.5rem; right: 0; }
}
