@import "stet/look";
@palette { color: #ffc21a; gray: cool }

:root { --font-size: 14px; --spacing: 3.5px; }

html, body { margin: 0; height: 100%; }
main { display: grid; grid-template: "top panel" auto "stage panel" minmax(0, 1fr) "tools panel" auto / minmax(0, 1fr) 21.5rem; height: 100dvh; background: #1b2029; }

.stage { grid-area: stage; position: relative; overflow: hidden; background: #1b2029; }
.stage canvas { position: absolute; inset: 0; width: 100%; height: 100%; touch-action: none; outline-offset: -2px; }
.no-gpu { position: absolute; inset: 40% 0 auto; text-align: center; }
.show-all { position: absolute; right: 0.75rem; bottom: 0.75rem; background: var(--background); }

.swatch { display: inline-block; flex: none; width: 0.7em; height: 0.7em; margin-right: 0.35em; border-radius: 50%; }

/* Labels over the picture, at 32 pixels to a cell. */
.labels { position: absolute; top: 0; left: 0; transform-origin: 0 0; pointer-events: none; user-select: none; line-height: 1.1; font-variant-numeric: tabular-nums; }
.labels > span { position: absolute; translate: -50% -50%; white-space: nowrap; }
.labels .place { font-size: 12px; font-weight: 700; letter-spacing: 0.08em; text-transform: uppercase; color: #57534a; }
.labels .place.on-dock { translate: -46px -50%; color: #e6eaf0; }
.labels .name { font-size: 12.5px; font-weight: 700; color: #fff; }
.labels .name.on-blower, .labels .name.on-eddy { color: #23272f; }
.labels .tag { display: grid; justify-items: center; padding: 1px 3px; border-radius: 4px; font-size: 11.5px; color: #b9c2cf; background: #232933; }
.labels .tag b { color: #fff; }
.labels .tag .swatch { margin-right: 2px; }
.labels .tag.overloaded { color: #fff; font-weight: 700; background: #c92a1d; }
.labels .bale { padding: 2px 3px; border-radius: 3px; font-size: 12px; font-weight: 700; line-height: 1; text-align: center; color: #1b2029; background: #f3f0e8; animation: stamp 0.9s; }
.labels .bale b { display: block; font-size: 13px; }
.labels .bale.good { background: #8ff0b5; }
.labels .bale.bad { color: #fff; background: #c92a1d; }
@keyframes stamp { 0%, 70% { opacity: 0; scale: 1.6; } }

/* The panel. */
aside { grid-area: panel; display: flex; flex-direction: column; gap: 0.75rem; padding: 0.9rem 1rem; overflow-y: auto; border-left: 1px solid var(--border); background: var(--background); }
aside > * { flex: none; }
aside p { margin: 0; }
aside .muted { font-size: 0.8rem; }
aside table { font-size: 0.85rem; font-variant-numeric: tabular-nums; }
aside .data-table :is(th, td) { height: auto; padding: 0.3rem 0.4rem; white-space: nowrap; }
aside td small { display: block; color: var(--muted-foreground); }
aside h3 { display: flex; justify-content: space-between; align-items: baseline; margin: 0; font-size: 1rem; }
aside [role=tabpanel] { --gap: 0.6rem; }
.books tbody tr:is(:nth-last-child(4), :last-child) { font-weight: 700; }
.hints { display: grid; gap: 0.5rem; margin: 0; padding: 0; list-style: none; color: var(--muted-foreground); }
.hints b { color: var(--foreground); }
.errors .picked { font-weight: 700; }
.errors .passed { color: var(--muted-foreground); }
.error-bar { display: inline-block; height: 0.5em; margin-right: 0.4em; border-radius: 2px; background: #ff8a5c; }
.makeup .bar { display: flex; overflow: hidden; border-radius: 4px; }
.makeup .bar span { flex-basis: 0; }
.makeup .bar .swatch { display: block; width: 100%; height: 0.6rem; border-radius: 0; }
.makeup ul { display: grid; grid-template-columns: 1fr 1fr; margin: 0.4rem 0 0; padding: 0; list-style: none; font-size: 0.85rem; }
.makeup li { margin: 0; }
.outlets { display: grid; grid-template-columns: 1fr 1fr; gap: 0.6rem; }
aside label { font-size: 0.85rem; }

/* The toolbar. Each button has its machine's paint. */
main > footer { grid-area: tools; display: flex; flex-wrap: wrap; align-items: center; gap: 0.4rem 1rem; padding: 0.5rem 0.9rem; }
.kinds { display: flex; flex-wrap: wrap; gap: 0.45rem; }
.kind { height: 2.5rem; border: 0; font-weight: 700; color: #14181f; background: var(--paint); }
.kind:hover:enabled { filter: brightness(1.12); }
.kind-screen { --paint: #35c083; }
.kind-magnet { --paint: #f4665e; }
.kind-blower { --paint: #f4efe2; }
.kind-eddy { --paint: #f2b01e; }
.kind-eye { --paint: #47a9ee; }
.allowance { display: grid; margin: 0; font-size: 0.8rem; line-height: 1.3; color: #b9c2cf; }

/* Warnings and advice, in the hall and in the panel. */
.labels .tag em { position: absolute; bottom: 100%; padding: 1px 4px; border-radius: 4px; font-style: normal; font-weight: 700; color: #fff; background: #7a3cff; }
.labels .flag { padding: 3px 8px; border-radius: 99px; font-size: 12.5px; font-weight: 700; box-shadow: 0 1px 3px #0007; }
.labels .advised { color: #1b1203; background: #ff9a2e; }
.labels .trapping { color: #fff; background: #c92a1d; }
.labels .unfed { color: #fff; background: #7a3cff; }
.warning-note { padding: 0.55rem 0.7rem; border-radius: var(--radius); font-size: 0.9rem; color: #fff; background: #a5231a; }
.advice { display: flex; align-items: center; gap: 0.6rem; padding: 0.5rem 0.7rem; border-radius: var(--radius); font-size: 0.85rem; background: #ff9a2e1c; }
.advice > button { flex: none; }
.advice .link { font-size: inherit; font-weight: 700; color: #ffab4f; }

/* The top bar, and the job. */
main > header { grid-area: top; display: flex; flex-wrap: wrap; align-items: center; gap: 0.4rem; padding: 0.45rem 0.9rem; }
main > header h1 { margin: 0 0.2rem 0 0; font-size: 1.15rem; }
/* A medal makes the list wider, which mustn't wrap the bar and move the stage. */
main > header select { flex: 1 1 10rem; width: 10rem; max-width: 15rem; text-overflow: ellipsis; }
main > header .end { margin-left: auto; }
.job { --gap: 0.5rem; }
.job h2 { margin: 0; font-size: 1.2rem; }
.delivery label { display: flex; align-items: center; gap: 0.6rem; }
.delivery select { flex: 1; }
.delivery ul { display: grid; grid-template-columns: repeat(3, auto); column-gap: 0.5rem; margin: 0.4rem 0 0; padding: 0; list-style: none; font-size: 0.8rem; white-space: nowrap; }
.delivery li { margin: 0; }
.orders td small { display: inline; }
aside .orders.data-table :is(th, td) { padding-inline: 0.2rem; }
.orders .enough { color: #6fe3a0; }
.orders .short { color: #ff8f80; }
.done { padding: 0.5rem 0.7rem; border-radius: var(--radius); color: #8ff0b5; background: #35d98a24; }
.medal { padding: 0 0.45em; border-radius: 99px; color: #14181f; }
.medal.silver { background: #cfd6e0; }
.medal.gold { background: #ffc21a; }
.help { --gap: 0.6rem; width: min(40rem, 92vw); max-width: none; }
.help :is(h2, p) { margin: 0; }
.help dl.shortcuts { display: block; columns: 15rem; margin: 0; font-size: 0.85rem; }

/* On a small screen the page scrolls. A swipe on the stage works the plant and never scrolls, so the
   stage must always leave some of the screen bare. The panel goes under it, if the screen is narrow. */
@media (max-width: 860px), (max-width: 1000px) and (max-height: 500px) {
  main { grid-template: "top" auto "stage" min(max(66vw, 16rem), 75svh) "tools" auto "panel" 1fr / minmax(0, 1fr); height: auto; min-height: 100dvh; }
  main > header h1 { flex-basis: 100%; }
  main > header .end { margin-left: 0; }
  aside { border-left: 0; }
  .kinds { flex: 1 0 100%; flex-wrap: nowrap; gap: 0.3rem; }
  .kind { flex: 1; flex-direction: column; gap: 0; height: 3rem; padding: 0; font-size: 0.8rem; }
}

/* On a phone held sideways, the stage stays put, and all the controls scroll beside it. */
@media (min-width: 560px) and (max-width: 1000px) and (max-height: 500px) {
  main { grid-template: "stage top" auto "stage tools" auto "stage panel" 1fr / minmax(0, 1fr) 21.5rem; }
  main > header { column-gap: 0.2rem; padding-inline: 0.6rem; }
  .stage { position: sticky; top: 0; height: 100dvh; }
}
