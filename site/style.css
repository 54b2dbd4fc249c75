@import "stet/look";

@palette { color: #2f6f5e; gray: warm }

:root {
  --font-size: 14px;
  --spacing: 3.5px;
  --water: #3f7fa6;
  --sand: #e9d6a0;
  --forest: #5c9559;
  --rock: #9c9ba1;
  --deep: #1f3a4d;
  --flag: #e5332a;
  --route: #7a2e12;
}

/* The frame */

.app { display: grid; grid-template-rows: auto minmax(0, 1fr); height: 100dvh }
.workspace { min-width: 0 }
.workspace > .drop-zone { height: 100% }
.workspace > .dropping { opacity: 0.6 }

.top {
  display: flex;
  flex-wrap: wrap;
  align-items: center;
  gap: 0.4rem;
  padding: 0.55rem 1rem;
  border-bottom: 1px solid var(--border);
}

.top h1 { display: flex; align-items: center; gap: 0.5rem; margin: 0; font-size: 1.1rem }
.top > p { flex: 1; min-width: 0; margin: 0 0.6rem; overflow: hidden; text-overflow: ellipsis; white-space: nowrap }
.top h1 svg { color: var(--primary-text) }

.side { display: flex; flex-direction: column; height: 100% }
.side > [role="tablist"] { flex: none; align-items: stretch; height: 3.4rem; padding: 0 0.9rem }
.side > [role="tablist"] [role="tab"] { height: auto }

.side-body { flex: 1; min-height: 0; margin: 0; overflow-y: auto }
.side-body { display: grid; grid-template-columns: minmax(0, 1fr); align-content: start; gap: 0.9rem; padding: 0.9rem }
.side-body h2 { margin: 0 0 0.45rem; font-size: 0.92rem }
.side-body p { margin: 0 }

.terrain-water { --tint: var(--water); --ink: white }
.terrain-sand { --tint: var(--sand); --ink: #222 }
.terrain-forest { --tint: var(--forest); --ink: #08200e }
.terrain-rock { --tint: var(--rock); --ink: #111 }

/* The sketch */

.sketch-field { --code-min-height: 14rem; --code-max-height: 56dvh }
.sketch-field .code-lines { font-size: 11.5px }
.doubts { margin: 0; padding: 0.5rem 0.7rem 0.5rem 1.6rem; border-radius: var(--radius); background: var(--muted); font-size: 0.82rem }

.legend { display: grid; gap: 0.45rem; font-size: 0.82rem }
.legend h2 { margin: 0 }
.legend dl { display: grid; grid-template-columns: 1fr 1fr; gap: 0.3rem; margin: 0 }
.legend dl div { display: flex; align-items: center; gap: 0.5rem }
.legend dd { margin: 0 }
.legend code { white-space: nowrap }
.legend dt kbd { min-width: 1.5rem; border: 0; background: var(--tint); color: var(--ink); font-size: 0.9rem }

/* The tile set and the repairs */

.thumbnail { display: block; width: 100%; border-radius: 3px }

.tile-list { display: grid; grid-template-columns: minmax(0, 1fr); gap: 0.4rem; padding-bottom: 0.9rem; border-bottom: 1px solid var(--border) }
.tile-list { --code-min-height: 5rem; --code-max-height: 14rem }
.tile-list h2 { margin: 0 }
.tile-list small code { white-space: nowrap }

.transition, .stage-setting { display: grid; gap: 0.4rem }
.transition header { display: flex; align-items: center; justify-content: space-between; gap: 0.5rem }
.transition small, .stage-setting small:not(.danger) { color: var(--muted-foreground) }
.stage-setting { padding-top: 0.9rem; border-top: 1px solid var(--border) }

.tile-toggles { display: grid; grid-template-columns: repeat(14, 1fr); gap: 2px }
.tile-toggles.looks { grid-template-columns: repeat(16, 1fr) }
.tile-toggles button { min-width: 0; min-height: 0; height: auto; padding: 0 }
.tile-toggles button:disabled { opacity: 1 }
.tile-toggles button[aria-pressed="false"] { opacity: 0.28; filter: grayscale(0.7) }
.tile-toggles button:enabled:hover { opacity: 1; outline: 2px solid var(--primary) }

label.setting { display: flex; align-items: center; justify-content: space-between; gap: 1rem }
label.setting select { width: 6.5rem }
.seed { display: grid; grid-template-columns: 1fr auto; align-items: end; gap: 0.5rem }

/* The preview */

.map-panel { display: flex; flex-direction: column; height: 100%; min-width: 0 }
.map-panel > .empty { margin: auto 2rem }

.steps { flex: none; height: 3.4rem; gap: 0; padding: 0 }
.steps [role="tab"] { display: grid; flex: 1; justify-items: center; gap: 0; height: auto; align-content: center; padding: 0 0.3rem }
.steps small { font-weight: normal; font-variant-numeric: tabular-nums }

.easel { display: grid; flex: 1; grid-template: minmax(0, 1fr) auto / auto minmax(0, 1fr); gap: 0; min-height: 0; margin: 0; padding: 0 }
.sea { background: var(--deep) }

.tools { display: flex; flex-direction: column; grid-row: span 2; gap: 5px; padding: 7px; overflow-y: auto; border-right: 1px solid var(--border) }
.tools button { flex: none; width: 2.1rem; height: 2.1rem; background: var(--tint, transparent); color: var(--ink, inherit) }
.tools button[aria-pressed="true"] { box-shadow: inset 0 0 0 2.5px var(--foreground), inset 0 0 0 4px var(--background) }
.tools .brush-width { font-size: 0.75rem }

.inspector { display: flex; align-items: center; gap: 0.6rem; height: 2.9rem; padding: 0 0.7rem }
.inspector:focus-visible { outline-offset: -2px }
.inspector .thumbnail { flex: none; width: 30px }
.inspector div { display: grid; min-width: 0; font-size: 0.82rem; line-height: 1.3 }
.inspector div > * { overflow: hidden; text-overflow: ellipsis; white-space: nowrap }

.map { display: block; width: 100%; height: 100%; user-select: none }
.map * { pointer-events: none }
.map.drawing { cursor: crosshair; touch-action: none }
.map .aim { fill: rgb(255 255 255 / 0.25); stroke: #fff; stroke-width: 1 }
.map .changed { fill: #ffd21f; stroke: #4a3600; stroke-width: 1.2 }
.map .flags { fill: rgb(229 51 42 / 0.3); stroke: var(--flag); stroke-width: 2.5 }
.map .locks { fill: #fff; fill-opacity: 0.85; stroke: #22303a; stroke-width: 1.3 }
.map .veil { fill: #0c1a24; fill-opacity: 0.55; fill-rule: evenodd }

.map .route {
  fill: none;
  stroke: var(--route);
  stroke-width: 3;
  stroke-dasharray: 0.1 6.5;
  stroke-linecap: round;
  stroke-linejoin: round;
}

.map .mark circle { fill: var(--route); stroke: #fff; stroke-width: 1.8 }
.map .mark text { fill: #fff; font-size: 12px; font-weight: 700; text-anchor: middle }
.map .mark .name { paint-order: stroke; stroke: #22303a; stroke-width: 3.5; stroke-linejoin: round }

/* The report */

.report { display: grid; grid-template-columns: minmax(0, 2.3fr) minmax(0, 1fr) minmax(0, 1.15fr); height: 100% }
.report > section { display: flex; flex-direction: column; gap: 0.3rem; min-height: 0; padding: 0.7rem 0.9rem }
.report > section + section { border-left: 1px solid var(--border) }
.report h2 { display: flex; align-items: center; gap: 0.5rem; margin: 0; font-size: 0.92rem }
.report p { margin: 0 }
.report ul { margin: 0 -0.4rem; padding: 0; overflow-y: auto; list-style: none }
.report li.muted { padding: 0.25rem 0.4rem; font-size: 0.82rem }
.report li .pointer { display: grid; justify-content: start; gap: 0; width: 100% }
.pointer small { display: block; color: var(--muted-foreground) }
.report td .pointer { max-width: 100% }
.report td .pointer span, .report td small { overflow: hidden; text-overflow: ellipsis; white-space: nowrap }
.report td { padding-block: 0.1rem; vertical-align: middle }

.pointer { display: flex; align-items: center; justify-content: start; gap: 0.5rem; padding: 0.25rem 0.4rem; border-radius: var(--radius); text-align: start; white-space: normal }
.pointer:hover { background: var(--muted) }
.pointer[aria-pressed="true"] { background: color-mix(in oklab, var(--primary) 18%, transparent) }
.pointer .thumbnail { flex: none; width: 24px; height: 24px }
.pointer.slivers-left { flex: none; margin: 0 -0.4rem; color: var(--destructive) }

/* Exporting */

dialog.export { width: min(50rem, 100vw - 2rem); max-width: none; --code-max-height: 16rem }
dialog.export [role="tabpanel"] { display: grid; grid-template-columns: minmax(0, 1fr); align-content: start; gap: 0.6rem; min-height: 21.5rem }
dialog.export [role="tabpanel"] p { margin: 0 }
.numbering { font-size: 0.82rem }
.sheet-preview { display: grid; grid-template-columns: repeat(16, 1fr); grid-auto-rows: max-content; gap: 2px; max-height: 18.5rem; overflow: auto }

/* On a narrow screen the panes become one column that scrolls, with the map on top. */

@media (max-width: 1000px) {
  .app { display: block; height: auto }
  .top h1 { margin-right: auto }
  .top > p { display: none }
  .workspace .panes { flex-direction: column; height: auto; overflow: visible }
  .workspace .pane { flex: none !important; width: 100%; min-width: 0; max-width: none; overflow: visible }
  .workspace .pane:has(> .side) { order: 1; border-top: 1px solid var(--border) }
  .workspace .panes-divider { display: none }
  .side, .map-panel, .report { height: auto }
  .map-panel > .empty { margin: 2rem }
  .side-body { flex: none }
  .easel { flex: none; grid-template: auto 64vw auto / minmax(0, 1fr) }
  .tools { flex-direction: row; grid-row: auto; justify-content: center; border: 0 }
  .report { grid-template-columns: 1fr 1fr }
  .report > section { max-height: 20rem; border-top: 1px solid var(--border) }
  .report > .routes { border-left: 0 }
  .report > .missing-art { grid-column: span 2; min-width: 0 }
}

@media (max-width: 560px) {
  .top { gap: 0.3rem; padding-inline: 0.6rem }
  .top h1 { width: 100% }
  .top .primary { margin-left: auto }
  .top > button:not(.icon) { padding-inline: 0.55rem }
  .steps { display: grid; grid: auto-flow 2.9rem / repeat(3, 1fr); height: auto }
  .steps small { font-size: 0.72rem }
  .tools { gap: 3px; padding-inline: 0 }
  .inspector { height: 5rem }
  .inspector div > * { white-space: normal }
}
