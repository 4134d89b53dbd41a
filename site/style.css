@import "stet/look";
@palette { color: #f59a33; gray: warm }

html, body { margin: 0; height: 100%; }
.kitchen { height: 100dvh; min-height: 26rem; display: grid; grid-template: auto minmax(0, 1fr) auto / minmax(0, 1fr); }

.top { display: flex; align-items: center; justify-content: space-between; gap: 0.25rem 1.5rem; padding: 0.5rem 1.25rem; }
.top hgroup { flex: 1; min-width: 0; }
.top h1 { margin: 0; font: italic 700 1.4rem/1.25 Georgia, serif; color: #ffd9a0; }
.top p { margin: 0; }

.stage { position: relative; background: #0d1b1d; }
.stage canvas { position: absolute; inset: 0; width: 100%; height: 100%; touch-action: none; }
.stage canvas.cutting { cursor: crosshair; }
.stage canvas.pushing { cursor: pointer; }
.stage p { position: absolute; inset: 40% 1rem auto; text-align: center; }

.panel { display: flex; flex-wrap: wrap; align-items: center; justify-content: space-between; gap: 0.5rem 1.25rem; padding: 0.6rem 1.25rem; }
.group { display: flex; align-items: center; gap: 0.5rem; }
.panel button[aria-pressed="true"] { color: #ffc070; background: #4a3114; }
.dial { width: 7.5rem; gap: 0; margin-right: 0.5rem; font-size: 0.8rem; }
.dial span { display: flex; justify-content: space-between; }
.lever { width: 6rem; }

@media (max-width: 1250px) {
  .wordy { display: none; }
}

@media (max-width: 800px) {
  .top, .panel { padding-inline: 0.6rem; }
  .panel { justify-content: center; column-gap: 0.5rem; }
}
