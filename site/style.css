@import "stet/look";
@palette { color: #35c4c8; gray: cool }

html, body { margin: 0; }
.pictures { height: 100dvh; min-width: 0; }

/* The two pictures, and the words that float over them. */
.picture { position: relative; height: 100%; overflow: hidden; color: white; background: #0a3572; user-select: none; }
.picture canvas { position: absolute; inset: 0; width: 100%; height: 100%; }
#map { touch-action: none; cursor: crosshair; }
.no-gpu { position: absolute; top: 45%; left: 50%; translate: -50%; }

.slice span { position: absolute; padding: 0 0.35rem; border-radius: 0.5rem; font-size: 0.7rem; background: #06152b99; }
.slice .height { left: 0.3rem; translate: 0 -50%; }
.slice .span { right: 1.5rem; bottom: 0.25rem; }
.slice::before, .slice::after { content: ""; position: absolute; z-index: 1; bottom: 0.45rem; padding: 5px; border-radius: 50%; }
.slice::before { left: 0.5rem; background: #ffc83c; }
.slice::after { right: 0.5rem; background: #c58cff; }
