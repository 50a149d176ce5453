html, body {
  margin: 0;
  height: 100%;
  overflow: hidden;
  font: 16px/1.4 "Iowan Old Style", "Palatino Linotype", Palatino, Georgia, serif;
  color: #eadfc8;
  background: black;
}

canvas { position: fixed; inset: 0; width: 100%; height: 100%; touch-action: none; }

.caption { position: fixed; left: 1.5rem; top: 1.25rem; margin: 0; }
.controls { position: fixed; right: 1.5rem; bottom: 1.5rem; display: grid; gap: 0.5rem; }

button { font: inherit; color: inherit; cursor: pointer; }
button:focus-visible { outline: 2px solid #f3c06b; outline-offset: 2px; }

.controls button {
  min-width: 10.5rem;
  padding: 0.6rem 1rem;
  border: 1px solid #eadfc855;
  border-radius: 2rem;
  background: #000a;
  transition: border-color 0.3s;
}

.controls button:hover:enabled { border-color: #f3c06b; }
