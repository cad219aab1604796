@import "stet/look";
@palette { color: #ffc21a; gray: cool }

html, body { margin: 0; height: 100%; }
main { display: grid; height: 100dvh; }

.stage { position: relative; overflow: hidden; background: #1b2029; }
.stage canvas { position: absolute; inset: 0; width: 100%; height: 100%; touch-action: none; }
.no-gpu { position: absolute; inset: 40% 0 auto; text-align: center; }
