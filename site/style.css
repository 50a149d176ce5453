html, body {
  margin: 0;
  height: 100%;
  overflow: hidden;
  font: 16px/1.4 "Iowan Old Style", "Palatino Linotype", Palatino, Georgia, serif;
  color: #eadfc8;
  background: black;
}

canvas { position: fixed; inset: 0; width: 100%; height: 100%; touch-action: none; cursor: pointer; }

.caption {
  position: fixed;
  left: 1.5rem;
  top: 1.25rem;
  margin: 0;
  pointer-events: none;
  text-shadow: 0 0 0.3em black, 0 0 0.8em black;
}

.caption h1 { margin: 0; font-size: 1.45rem; font-weight: normal; }
.caption .date { margin: 0; color: #f3c06b; letter-spacing: 0.06em; font-variant-numeric: tabular-nums; }
.caption .line { margin: 0.5rem 0 0; max-width: 14rem; font-style: italic; opacity: 0.8; text-wrap: balance; }

.controls { position: fixed; right: 1.5rem; bottom: 1.5rem; display: grid; gap: 0.5rem; }

button { font: inherit; color: inherit; cursor: pointer; }
button:focus-visible { outline: 2px solid #f3c06b; outline-offset: 2px; }

.controls button {
  min-width: 10.5rem;
  padding: 0.6rem 1rem;
  border: 1px solid #eadfc855;
  border-radius: 2rem;
  background: #000a;
  transition: border-color 0.3s;
}

.controls button:hover:enabled { border-color: #f3c06b; }

.ages { position: fixed; left: 1.5rem; bottom: 1.5rem; display: grid; justify-items: start; }

.ages > * {
  display: flex;
  align-items: center;
  gap: 0.6rem;
  height: 1.75rem;
  padding: 0;
  border: 0;
  background: none;
  opacity: 0.7;
  text-shadow: 0 0 0.3em black, 0 0 0.8em black;
}

.ages > ::before { content: ""; width: 0.55rem; height: 0.55rem; border: 1px solid; border-radius: 50%; }
.ages button::before { background: currentColor; }
.ages button:hover, .ages .current { color: #f3c06b; opacity: 1; }
.ages .unseen { opacity: 0.35; }

@media (max-aspect-ratio: 1/1) {
  .caption { right: 1.5rem; text-align: center; }
  .caption .line { max-width: none; }
  .controls, .ages { left: 0; right: 0; grid-auto-flow: column; justify-content: center; }
  .controls button { min-width: 9rem; }
  .ages { bottom: 4.75rem; }
  .ages > * { width: 2.75rem; height: 2.75rem; justify-content: center; }
  .ages span { display: none; }
}
