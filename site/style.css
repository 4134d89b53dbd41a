@import "stet/look";
@palette { color: #f59a33; gray: warm }

html, body { margin: 0; height: 100%; }
.kitchen { height: 100dvh; min-height: 26rem; display: grid; grid-template: auto minmax(0, 1fr) auto / minmax(0, 1fr); }

.top { display: flex; align-items: center; justify-content: space-between; gap: 0.25rem 1.5rem; padding: 0.5rem 1.25rem; }
.top hgroup { display: grid; flex: 1; min-width: 0; }
.top h1 { margin: 0; font: italic 700 1.4rem/1.25 Georgia, serif; color: #ffd9a0; }
.top hgroup p { grid-area: 2 / 1; margin: 0; font-size: 0.9rem; line-height: 1.3; }
.caption-room { visibility: hidden; }

.meters { display: flex; margin: 0; text-align: right; }
.meters div { width: 4.6rem; }
.meters dt { font-size: 0.7rem; }
.meters dd { margin: 0; font-weight: 600; font-variant-numeric: tabular-nums; white-space: nowrap; color: #ffd9a0; }
.ledger div { width: 5.2rem; }
.ledger dd { color: #a8dcff; }
.ledger div:nth-child(2) dd::before { content: "="; float: left; margin-left: 0.5rem; }
.ledger div:nth-child(3) dd::before { content: "+"; float: left; margin-left: 1rem; }

.stage { position: relative; background: #0d1b1d; }
.stage canvas { position: absolute; inset: 0; width: 100%; height: 100%; touch-action: none; }
.stage canvas.cutting { cursor: crosshair; }
.stage canvas.pushing { cursor: pointer; }
.apology { position: absolute; inset: 40% 1rem auto; text-align: center; }
.hint, .keys { position: absolute; inset: auto 0 0.4rem; width: fit-content; margin: 0 auto; padding: 0.15rem 0.9rem; border-radius: 1rem; font-size: 0.85rem; color: #ffe6c0; background: #120d08d0; pointer-events: none; }
.stage canvas:focus-visible { outline-offset: -3px; }
.stage canvas:focus-visible ~ .hint, .stage canvas:not(:focus-visible) ~ .keys { display: none; }

.panel { display: flex; flex-wrap: wrap; align-items: center; justify-content: space-between; gap: 0.5rem 1.25rem; padding: 0.6rem 1.25rem; }
.half { display: flex; flex-wrap: wrap; justify-content: center; gap: inherit; }
.group { display: flex; align-items: center; gap: 0.5rem; }
.panel button[aria-pressed="true"] { color: #ffc070; background: #4a3114; }
.dial { width: 7.5rem; gap: 0; margin-right: 0.5rem; font-size: 0.8rem; }
.dial span { display: flex; justify-content: space-between; }
.lever { width: 6rem; }
.same-slice { margin-left: 0.25rem; white-space: nowrap; }

/* The panel's halves no longer fit side by side. */
@media (max-width: 1675px) {
  .panel { justify-content: center; }
}

@media (max-width: 1100px) {
  .wordy { display: none; }
  .panel { column-gap: 0.75rem; }
  .dial { width: 6.5rem; }
}

@media (max-width: 800px) {
  .top { flex-wrap: wrap; gap: 0; }
  .top hgroup { flex-basis: 100%; }
  .meters { flex: 1; justify-content: space-between; font-size: 0.75rem; }
  .meters div { flex: 1; width: auto; }
  .ledger { flex: 1.2; }
  .ledger div:nth-child(n) dd::before { margin-left: 0.3rem; }
  .top, .panel { padding-inline: 0.6rem; }
  .panel { column-gap: 0.5rem; }
}

@media (max-width: 380px) {
  .top hgroup p { font-size: 0.8rem; }
  .meters { font-size: 0.65rem; }
  .meters dt { font-size: 0.6rem; }
  .group { gap: 0.25rem; }
  .panel button { padding-inline: 0.55rem; }
  .dial { width: 6rem; margin-right: 0.25rem; }
  .lever { width: 5.5rem; }
}
