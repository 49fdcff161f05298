@import "stet/look";

@palette { color: #e8b85c; gray: warm }

:root {
  --font-sans: "Iowan Old Style", "Palatino Linotype", Palatino, Georgia, serif;
  --font-heading: var(--font-sans);
  --font-size: 16px;
  --radius: 6px;
  --gold: #ecc878;
  --cream: #f3e7d0;
  --dim: #bfaab4;
  --ember: #ff9447;
  --cool: #a3bbe6;
  --rule: rgb(236 200 120 / 0.2);
}

.parlor {
  display: grid;
  grid-template-columns: minmax(14rem, 19rem) min(100dvh, 100vw - 34rem) minmax(14rem, 19rem);
  grid-template-rows: auto auto 1fr auto;
  grid-template-areas:
    "title   table controls"
    "caller  table controls"
    "symbols table fortune"
    "symbols table menu";
  gap: 0.9rem 1.25rem;
  justify-content: center;
  min-height: 100dvh;
  padding: 0 1.25rem 1rem;
  background: radial-gradient(ellipse at 50% 0, #52283c, #28132a 55%, #150b1a);
  color: var(--cream);
}

h1 {
  grid-area: title;
  margin: 1.5rem 0 0;
  color: var(--gold);
  font-size: 2.1rem;
  font-weight: 400;
  line-height: 1.05;
}

h1 small {
  display: block;
  color: inherit;
  font-size: 0.55em;
  font-style: italic;
}

canvas {
  grid-area: table;
  width: 100%;
  aspect-ratio: 1;
}

h2 {
  display: flex;
  align-items: baseline;
  justify-content: space-between;
  gap: 0.5rem;
  margin: 0 0 0.5rem;
  padding-bottom: 0.3rem;
  border-bottom: 1px solid var(--rule);
  color: var(--gold);
  font-size: 1.2rem;
  font-weight: 400;
  letter-spacing: 0;
}

h2 small {
  color: var(--dim);
  font-size: 0.9rem;
  font-style: italic;
}

button {
  font-size: 1rem;
}

.controls {
  grid-area: controls;
  margin-top: 1.75rem;
}

.controls fieldset {
  display: grid;
  gap: 0.2rem;
  margin: 0 0 0.6rem;
  padding: 0;
  border: 0;
}

.controls label {
  display: grid;
  grid-template-columns: 2.8rem 1fr;
  align-items: center;
  font-size: 1rem;
}

.controls button {
  width: 100%;
}

.controls input {
  grid-column: 2;
}

@media (max-width: 62rem) {
  .parlor {
    grid-template-columns: minmax(0, 40rem);
    grid-template-rows: none;
    grid-template-areas: "title" "caller" "table" "controls" "fortune" "symbols" "menu";
    align-content: start;
    padding-inline: 0.75rem;
  }
}
