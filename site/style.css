@import "stet/look";

@palette { color: #d4264f; gray: warm }

:root {
  --radius: 10px;
  --font-heading: "Iowan Old Style", "Palatino Linotype", Georgia, serif;
  --paper: light-dark(#fffdf9, #2b2127);
  --wafer: light-dark(#f8eee4, #3a2e35);
  --blush: light-dark(#ffe6ea, #542636);
}

/* The stripes along the top are a shop's awning. */
body {
  min-height: 100vh;
  background:
    radial-gradient(circle at 14px 0, #e22442 13.5px, transparent 14.5px) 0 0 / 56px 15px repeat-x,
    radial-gradient(circle at 42px 0, #ffb3cb 13.5px, transparent 14.5px) 0 0 / 56px 15px repeat-x,
    light-dark(#fbefe4, #1c1519);
}

.shop { max-width: 1400px; margin: 0 auto; padding: 20px 20px 40px; outline: none }

.masthead { display: flex; flex-wrap: wrap; align-items: center; justify-content: space-between; gap: 4px 16px; margin-bottom: 10px }
.masthead h1 { margin: 0; color: var(--primary-text); font-size: clamp(1.3rem, 5.6vw, 1.75rem); font-style: italic }
.masthead .row { --gap: 6px }
.shop > .alert { margin: 0 0 14px }

main { display: grid; grid-template-columns: minmax(0, 27fr) minmax(0, 36fr) minmax(0, 37fr); gap: 14px }

.panel { display: flex; flex-direction: column; gap: 10px; min-width: 0; padding: 12px 14px 14px; border-radius: 18px; background: var(--paper); box-shadow: 0 1px 3px #5a203020 }
.panel > header { display: flex; flex-wrap: wrap; align-items: baseline; gap: 0 10px }
.panel h2 { margin: 0; font-family: var(--font-heading); font-size: 1.15rem }
.panel p { margin: 0; color: var(--muted-foreground); font-size: 0.82rem }
.panel canvas { display: block; width: 100%; height: auto }

/* Controls that several panels use */

.caption { color: var(--muted-foreground); font-size: 0.8rem }
.caption b { color: var(--foreground); font-weight: 600 }

.choices button, .sizes button { background: var(--wafer) }
.choices button:hover:enabled, .sizes button:hover { background: var(--blush) }
.choices { display: flex; gap: 6px }
.choices button { flex: 1; flex-direction: column; gap: 2px; min-width: 0; height: auto; padding: 7px 2px; font-size: 0.8rem }
.choices button[aria-pressed="true"] { box-shadow: inset 0 0 0 1.5px var(--primary); background: var(--blush); color: var(--foreground) }

.swatches { display: grid; grid-template-columns: repeat(10, minmax(0, 32px)); gap: 3px 5px }
.swatches .caption { grid-column: 1 / -1 }
.swatches button { min-width: 0; min-height: 0; padding: 0; border-radius: 50% }
.swatches button[aria-pressed="true"] { box-shadow: 0 0 0 2px var(--paper), 0 0 0 4px var(--foreground) }

.drop { display: block; width: 100%; aspect-ratio: 1; border-radius: 50%; background-image: radial-gradient(circle at 33% 28%, #fffa, #fff0 32%); box-shadow: inset 0 -2px 3px #40102030, inset 0 0 0 1px #80607050 }

/* The earlier candies */

.earlier { --popover-width: 17rem }
.earlier p { margin: 0 0 6px; font-size: 0.82rem }
.earlier p:not(.warning) { color: var(--muted-foreground) }
.candies { margin: 0; padding: 0; list-style: none }
.candies li { margin: 0 }
.candies button { justify-content: start; gap: 12px; width: 100%; height: auto; padding: 6px 8px; color: var(--foreground) }
.candies canvas { width: 56px; height: 56px; filter: drop-shadow(0 0 1px #5a2030b0) }

/* The pad */

.pad-panel { grid-row: span 2; justify-content: space-between }
.pad { position: relative; max-width: 420px; width: calc(100% - 12px); margin: 6px auto }
#pad { border-radius: 50%; box-shadow: 0 0 0 6px var(--blush), 0 6px 14px #5a203040; cursor: crosshair; touch-action: none }
#pad.lifting { cursor: pointer }
#finished, #pad:not(:focus-visible) ~ * { display: none }
.cursor { position: absolute; width: 12px; height: 12px; translate: -50% -50%; border: 2px solid #30202c; border-radius: 50%; box-shadow: 0 0 0 2px white; pointer-events: none }
#pad-keys { position: absolute; inset: calc(100% + 4px) -6px auto; z-index: 1; border-radius: 6px; background: var(--paper); text-align: center; pointer-events: none }
.gauge { display: grid; place-items: center; height: 24px }
.gauge span { aspect-ratio: 1; border-radius: 50%; background: currentColor }

/* The bench */

.bench-panel { grid-column: span 2 }
.bench-panel > header { align-items: center; gap: 4px 10px }
.bench { position: relative; display: grid; margin: 0; padding: 0; grid-template-columns: minmax(0, 250fr) minmax(0, 620fr); border-radius: 12px; background: linear-gradient(115deg, #c5e6dd, #d9f0e9 30%, #c2e3db 55%, #d3ede6 75%, #bfe1d9) }
.measures { display: flex; gap: 14px; margin: 0 0 0 auto; padding: 0; list-style: none; color: var(--muted-foreground); font-size: 0.88rem; font-variant-numeric: tabular-nums }
.measures li { margin: 0 }
.measures b { color: var(--foreground) }
.panel .bench p { position: absolute; right: 0; bottom: 45%; width: 70%; color: #3f6660; font: italic 1.15rem var(--font-heading); text-align: center; pointer-events: none }
#rod { cursor: ew-resize; touch-action: pan-y }

.rods { display: flex; flex-wrap: wrap; align-items: center; gap: 4px }
.rods .row { --gap: 0px }
.rods [role="tablist"] { flex-wrap: wrap; gap: 4px; margin: 0; overflow: visible; border: 0; box-shadow: none }
.rods [role="tab"] { position: relative; gap: 2px; height: auto; margin: 0; padding: 2px 6px 2px 2px; border: 0; border-radius: var(--radius); background: var(--wafer); font-weight: 700 }
.rods [role="tab"][aria-selected="true"] { box-shadow: inset 0 0 0 1.5px var(--primary); background: var(--blush) }
.panel .rods canvas { width: 38px }
.rods .used-up { opacity: 0.45 }

/* The tools */

.tool-panel [role="tab"] { flex: 1; justify-content: center; padding-inline: 0; font: 700 1.05rem var(--font-heading) }
.tool-panel [role="tab"][aria-selected="true"] { color: var(--primary-text) }
.tool { display: flex; flex: 1; flex-direction: column; gap: 12px; margin: 0; padding: 0 }
.tool > p { font-size: 0.88rem }
.tool > p b { color: var(--foreground) }

.sizes { display: grid; flex: 1; gap: 8px }
.sizes button { display: grid; grid-template-columns: 1fr 8.5rem; gap: 16px; height: auto; padding: 10px 16px; text-align: start }
.sizes small { display: block; color: var(--muted-foreground) }
.sample span { display: block; border-radius: 20px; background: linear-gradient(#ff96ba 22%, #fff8ea 0 38%, #e22442 0 62%, #f3dccf 0 78%, #d9789c 0); box-shadow: 0 2px 3px #5a203040 }

.molds { flex: 1; flex-wrap: wrap; justify-content: center }
.molds button { flex: 0 0 calc(25% - 5px) }
.molds svg { width: 64px; height: 64px; fill: #ff96ba; stroke: #e22442; stroke-width: 0.14; stroke-linejoin: round }

.choices.large { flex: 1 }
.choices.large button { gap: 8px; font-size: 0.9rem }
.choices.large svg { width: 34px; height: 34px; color: var(--primary-text) }
.drops { display: flex; flex-wrap: wrap; place-content: center; gap: 4px; width: 80px; height: 112px }
.drops .drop { width: 24px }

/* The bundle */

.ring { display: grid; flex: 1; grid-template-columns: minmax(0, 41%) minmax(0, 1fr); gap: 10px; align-items: start }
.ring .seats { display: flex; flex-wrap: wrap; gap: 4px; margin: 4px 0 0 }
.ring .seats > li { gap: 0; min-height: 0; margin: 0; padding: 0; border: 0; border-radius: 8px; background: var(--wafer) }
.ring .seats button { display: grid; place-items: center; width: 20px; min-width: 0; height: 28px; min-height: 0; margin: 0; padding: 0 }
.seat { display: flex; align-items: center; gap: 2px; font-size: 0.8rem }
.seat b { width: 15px; text-align: center }
.seat i { font-style: normal }
.symbol { display: grid; flex: none; width: 16px; color: var(--primary-text) }
.symbol svg { width: 16px; height: 16px; fill: currentColor }
.pose-mirrored { scale: -1 1 }
.pose-upside_down { rotate: 180deg }
.pieces { flex-wrap: wrap }
.pieces button { flex: auto; flex-direction: row; padding-inline: 6px }
.pose { display: flex; flex-basis: 100%; align-items: center; gap: 4px; min-width: 0 }
.pose .caption { flex: none; width: 3.6rem }
.pose button { flex: 1; gap: 0; padding: 4px 0 }
.squeeze, .squeeze label { display: flex; flex-wrap: wrap; align-items: center; gap: 8px }
.squeeze select { width: auto }
.squeeze button { flex: 1 }
.panel .squeeze p { flex-basis: 100%; color: var(--foreground); text-align: end }

/* The tray */

.tray { display: grid; flex: 1; place-items: center }
.tray > * { grid-area: 1 / 1 }
.tray canvas { max-width: clamp(350px, 100vh - 450px, 480px) }
.panel .tray p { width: 11rem; color: #fff8ea; font: italic 1.15rem var(--font-heading); text-align: center }

/* The diagram */

.diagram-panel { grid-column: 1 / -1 }
.diagram { display: grid; grid-template-columns: repeat(auto-fill, minmax(clamp(84px, 10vw, 124px), 1fr)); gap: 16px 22px; margin: 0; padding: 0 12px 0 0; list-style: none; outline: none; counter-reset: step }
.diagram li { position: relative; margin: 0; text-align: center; counter-increment: step; container-type: inline-size }
.diagram li:not(:last-child)::after { content: "→" / ""; position: absolute; top: 50cqw; left: 100%; width: 22px; translate: 0 -50%; color: #b0808f }
.diagram li:has(+ .drawn)::after { content: "+" / "" }
.diagram b { display: block; font-family: var(--font-heading) }
.diagram b::before { content: counter(step) ". "; color: var(--primary-text) }
.diagram small { display: block; color: var(--muted-foreground); font-size: 0.76rem; line-height: 1.3 }
.diagram button { position: absolute; top: -8px; right: -14px; opacity: 0.55 }
.diagram li:is(:hover, :focus-within) button { opacity: 1 }

/* Where the sugar is */

.sugar-panel { grid-column: 1 / -1 }
.sugar-panel table { --row-background: var(--paper) }
.flavor { display: flex; align-items: center; gap: 8px }
.flavor .drop { width: 16px }

/* Smaller screens */

@media (width < 1100px) {
  main { grid-template-columns: repeat(2, minmax(0, 1fr)) }
  .bench-panel { order: -1 }
  .pad-panel { justify-content: start; gap: 16px }
}

@media (width < 760px) {
  .shop { padding-inline: 10px }
  .masthead .row { --gap: 0px }
  .masthead button { padding-inline: 8px }
  main { display: flex; flex-direction: column }
  .bench-panel { order: 0 }
  .bench { grid-template-columns: minmax(0, 1fr) }
  #face { width: 60%; margin: 0 auto }
  .panel .bench p { bottom: 15%; width: 100% }
  .rods { order: 1; width: 100% }
  .rods [role="tab"] { flex-direction: column; gap: 0; padding: 2px }
}
