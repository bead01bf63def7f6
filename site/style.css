@import "stet/look";
@palette { color: #35c4c8; gray: cool }

html, body { margin: 0; height: 100%; }
main { height: 100dvh; }
canvas { display: block; width: 100%; height: 100%; touch-action: none; }
.no-gpu { position: fixed; top: 40%; left: 50%; translate: -50%; }
