@import "stet/look";

@palette { color: #2fd39a; gray: cool }

/* Each part's own rules are beside its file, in src/views. These are the ones that they share. */
:root {
  --font-size: 14px;
  --spacing: 3.5px;
  --radius: 8px;

  --night: #08121a;
  --panel: #0f1c27;
  --well: #0a151e;
  --edge: #1f3242;
  --ink: #e7f0f6;
  --dim: #93a8b8;

  --ready: #3ddc9b;
  --fast: #ffb72b;
  --gentle: #d8d48e;
  --cooling: #5db9ff;
  --hot: #ff6557;
  --recalled: #ee82f5;
  --idle: #6f8496;
  --resting: #a79bf0;
  --followed: #6ff3ff;
}

/* The look's grays are tinted to match the panels. */
.dark {
  --background: var(--night);
  --popover: #172938;
  --secondary: #1b2f40;
  --muted: #1b2f40;
  --accent: #254056;
  --border: var(--edge);
  --card: var(--panel);
  --muted-foreground: var(--dim);
}

html, body { background: var(--night); color: var(--ink); font-variant-numeric: tabular-nums }

.console { max-width: 1560px; margin: 0 auto; padding: 0 14px 14px; background: none; color: inherit }

.console > main {
  display: grid;
  grid-template-columns: 272px minmax(0, 1fr) 372px;
  grid-template-areas: "controls middle cabinet";
  gap: 12px;
  align-items: start;
}

.controls { grid-area: controls; display: grid; gap: 12px }
.close-up { grid-area: cabinet; display: grid; gap: 12px }
.middle { grid-area: middle; display: grid; gap: 12px; min-width: 0 }

/* The batches can be at the foot of the page, so it has room for all six to be recalled. If lifting
   a recall shortened it, it would scroll that button from under the pointer. recalls.css draws a
   recalled row from the first three of these. The next two are measured, and rounded up. */
.controls {
  --batch-gap: 3px;
  --report-line: 15px;
  --report-height: calc(3 * var(--report-line));
  --batches-unrecalled: 309px;
  --batches-warning: 52px;
  --batches-spare: 11px;
  --batches-room: calc(
    var(--batches-unrecalled) + 6 * (var(--batch-gap) + var(--report-height)) + var(--batches-warning) + var(--batches-spare)
  );
}

@media (min-width: 1241px) {
  .controls { grid-template-rows: auto minmax(var(--batches-room), auto); align-items: start }
}

@media (960px < width <= 1240px) {
  .controls { min-height: var(--batches-room) }
}

@media (max-width: 1240px) {
  .console > main {
    grid-template-columns: minmax(0, 1fr) 372px;
    grid-template-areas: "middle cabinet" "controls controls";
  }

  .controls { grid-template-columns: repeat(auto-fit, minmax(272px, 1fr)); align-items: start }
}

/* In one column, the cabinet comes straight after the map, then the bookings, and the charts come last. */
@media (max-width: 960px) {
  .console { padding-inline: 8px }
  .console > main { display: flex; flex-direction: column; align-items: stretch }
  .middle { display: contents }
  .bookings, .controls { order: 1 }
  .middle > :last-child { order: 2 }
}

.panel { background: var(--panel); border: 1px solid var(--edge); border-radius: 12px; padding: 14px; min-width: 0 }

/* A duty has the same color on the map, in a slot and in the guide. */
.duty-ready, .duty-topping_up, .duty-matching { --tone: var(--ready) }
.duty-fast { --tone: var(--fast) }
.duty-gentle { --tone: var(--gentle) }
.duty-cooling { --tone: var(--cooling) }
.duty-overheated { --tone: var(--hot) }
.duty-recalled { --tone: var(--recalled) }
.duty-resting { --tone: var(--resting) }
.duty-queued { --tone: var(--idle) }
.duty-empty { --tone: var(--edge) }

.legend { display: flex; flex-wrap: wrap; gap: 4px 14px; margin: 0; padding: 0; list-style: none; font-size: 12px; color: var(--dim) }
.legend li { display: flex; align-items: center; gap: 6px; margin: 0 }
.swatch { display: inline-block; flex: none; width: 9px; height: 9px; border-radius: 2px; background: var(--tone) }
.swatch.round { border-radius: 50% }

.panel h2, .panel h3 { margin: 0 }
.panel h3 { font-size: 11px; font-weight: 700; letter-spacing: 0.08em; text-transform: uppercase; color: var(--dim) }
input[type="range"] { width: 100%; margin: 0 }

/* A live tip looks like any other tooltip, and a click goes through it to whatever is below. */
.has-tip, .has-tip > span { display: grid; grid-template-columns: minmax(0, 1fr) }
.live-tip { pointer-events: none }
.live-tip > * {
  width: max-content;
  max-width: 19rem;
  padding: 4px 7px;
  border: 0;
  border-radius: 6px;
  background: var(--ink);
  color: var(--night);
  font-size: 13px;
}
