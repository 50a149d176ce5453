html, body {
  margin: 0;
  height: 100%;
  overflow: hidden;
  font: 16px/1.4 "Iowan Old Style", "Palatino Linotype", Palatino, Georgia, serif;
  color: #eadfc8;
  background: black;
}

canvas { position: fixed; inset: 0; width: 100%; height: 100%; touch-action: none; cursor: pointer; }

/* A browser may show anything on a canvas that has lost its GPU. */
main:has(.notice p) canvas { opacity: 0; }

.caption {
  position: fixed;
  left: 1.5rem;
  top: 1.25rem;
  display: grid;
  justify-items: start;
  margin: 0;
  pointer-events: none;
  text-shadow: 0 0 0.3em black, 0 0 0.8em black;
}

.caption h1 { margin: 0; font-size: 1.45rem; font-weight: normal; }
.caption .date { margin: 0; color: #f3c06b; letter-spacing: 0.06em; font-variant-numeric: tabular-nums; }
.caption .line { margin: 0.5rem 0 0; max-width: 14rem; font-style: italic; opacity: 0.8; text-wrap: balance; }

.notice { position: fixed; inset: 0; display: grid; place-content: center; pointer-events: none; }
.notice p { margin: 0 0.5rem; font-style: italic; text-align: center; }

.controls { position: fixed; right: 1.5rem; bottom: 1.5rem; display: grid; gap: 0.5rem; }

button { font: inherit; color: inherit; cursor: pointer; }
button:focus-visible { outline: 2px solid #f3c06b; outline-offset: 2px; }

.controls > button { min-width: 10.5rem; }

.controls > button, .actions button, .confirm-buttons button {
  padding: 0.6rem 1rem;
  border: 1px solid #eadfc855;
  border-radius: 2rem;
  background: #000a;
  transition: border-color 0.3s;
}

.controls > button:hover:enabled, .actions button:hover, .confirm-buttons button:hover { border-color: #f3c06b; }

/* Its words change but its size doesn't, so it stays under a finger. */
.controls > .copy { width: 6em; padding-inline: 0; white-space: nowrap; }

.ages { position: fixed; left: 1.5rem; bottom: 1.5rem; display: grid; justify-items: start; }

.ages > * {
  display: flex;
  align-items: center;
  gap: 0.6rem;
  height: 1.75rem;
  padding: 0;
  border: 0;
  background: none;
  opacity: 0.7;
  text-shadow: 0 0 0.3em black, 0 0 0.8em black;
}

.ages > ::before { content: ""; width: 0.55rem; height: 0.55rem; border: 1px solid; border-radius: 50%; }
.ages button::before { background: currentColor; }
.ages button:hover, .ages .current { color: #f3c06b; opacity: 1; }
.ages .unseen { opacity: 0.35; }

/* A dialog always leaves a margin, for a tap outside it. */
dialog {
  box-sizing: border-box;
  width: 27rem;
  max-width: calc(100vw - 1.5rem);
  max-height: min(31rem, 100dvh - 1.5rem);
  padding: clamp(0.5rem, 2.5vmin, 1rem);
  border: 1px solid #eadfc855;
  border-radius: 1rem;
  font-size: clamp(0.9375rem, 4.5vmin, 1rem);
  color: inherit;
  color-scheme: dark;
  background: #120d09;
}

dialog::backdrop { background: #0006; }

/* Only the rows scroll, so the other buttons are always in reach. */
.valleys[open] { display: flex; flex-direction: column; }
.actions { display: flex; flex-wrap: wrap; gap: 0.375rem; }
.actions button { min-height: 2.75rem; padding: 0 clamp(0.5rem, 3vmin, 0.875rem); }
.actions button:last-child { margin-left: auto; }
.valleys p { margin: 0; font-style: italic; }
.valleys p:not(:empty) { padding: 0.5rem 0.75rem 0; }

.valleys ul {
  margin: 0.5rem 0 0;
  padding: 0;
  border-top: 1px solid #eadfc833;
  list-style: none;
  overflow-y: auto;
  overscroll-behavior: contain;
}

.valleys li button {
  display: flex;
  align-items: center;
  gap: 0.6rem;
  width: 100%;
  min-height: 2.75rem;
  padding: 0 0.75rem;
  border: 0;
  background: none;
  text-align: left;
  outline-offset: -2px;
}

.valleys li button::before { content: ""; flex: none; width: 0.55rem; height: 0.55rem; border-radius: 50%; }
.valleys li button:hover, .valleys [aria-current] { color: #f3c06b; }
.valleys li [aria-current]::before { background: currentColor; }

.confirm { width: 20rem; padding: 1rem; }
.confirm h2 { margin: 0; font-size: 1.25em; font-weight: normal; }
.confirm p { margin: 0.5rem 0 0; font-style: italic; }
.confirm-buttons { display: flex; justify-content: end; gap: 0.5rem; margin-top: 1rem; }
.confirm-buttons button { min-width: 5.5rem; min-height: 2.75rem; }

@media (prefers-reduced-motion: reduce) {
  .rushing span { display: inline-block; width: 3.4ch; filter: blur(0.25em); opacity: 0.6; }
}

/* The opening grows to 108% of the window's shorter side. So each limit below is a share of that
   side, for the eye, and some rems, for the words. */

/* There's room for the words above and below the opening. */
@media (height >= calc(16rem + 104vw)) {
  .caption { right: 1.5rem; justify-items: center; text-align: center; }
  .caption .line { max-width: none; }
  .controls, .ages { left: 0; right: 0; grid-auto-flow: column; justify-content: center; }
  .controls > button { min-width: min(9rem, 45vw); }

  /* Three share the row, whose height stays the same even if their words take two lines. */
  .controls:has(.copy) { inset-inline: 0.5rem; grid-auto-columns: minmax(0, 9rem); gap: 0.375rem; }

  .controls:has(.copy) > button {
    width: auto;
    min-width: 0;
    height: calc(2.6rem + 2px);
    padding: 0 0.25rem;
    font-size: clamp(0.875rem, 3.8vw, 1rem);
    line-height: 1.1;
  }

  .ages { bottom: 4.75rem; }
  .ages > * { width: 2.75rem; height: 2.75rem; justify-content: center; }
  .ages span { left: 50%; bottom: 7.875rem; translate: -50%; }
}

/* The words may reach the painting or the bright part of the iris, so each line has a shade. */
@media (height < calc(16rem + 128vw)) and (width < calc(45rem + 76vh)), (width < 20rem) {
  .caption > *, .ages button { position: relative; }
  .caption .line, .ages button { opacity: 1; }

  .caption > ::after, .ages button::after {
    content: "";
    position: absolute;
    inset: 0;
    z-index: -1;
    border-radius: 0.5rem;
    background: #000b;
    box-shadow: 0 0 0.6rem 0.3rem #000b;
  }

  .controls > button { background: #000c; }
}

/* There's no room on any side of the opening, so the words go into the four corners. */
@media (height < calc(16rem + 104vw)) and ((width < calc(42rem + 60vh)) or (height < 22rem)) {
  main { font-size: clamp(0.8125rem, 2.2vmin, 1rem); line-height: 1.25; }

  .caption {
    inset: 0.5rem 0.625rem auto;
    grid-template: auto 1fr / auto auto;
    column-gap: 1rem;
    align-items: start;
  }

  .caption h1 { font-size: 1.25em; }
  .caption .line { grid-area: 1 / 2 / 3; justify-self: end; margin: 0; max-width: 10em; text-align: right; }

  .controls { right: 0.5rem; bottom: 0.5rem; gap: 0.375rem; justify-items: end; }
  .controls > button { min-width: 0; padding: 0.5em 0.85em; }

  .ages { left: 0.25rem; bottom: 0.25rem; }
  .ages > * { padding: 0 0.55rem; }
}

/* Nor is there room for the ages' names, so each only shows while its dot is pointed at. */
@media (height < calc(16rem + 104vw)) and ((width < calc(32rem + 70vh)) or (height < 16rem)) {
  .ages button:not(:hover, :focus-visible) span { display: none; }
}

/* A column of dots would run into the caption. */
@media (height < 16rem) {
  .ages { grid-auto-flow: column; }
  .ages span { left: 0.25rem; bottom: 2.25rem; }
}

/* There's no room for a name between the dots of a row, so it stands above them. */
@media (height >= calc(16rem + 104vw)), (height < 16rem) {
  .ages button:not(:hover, :focus-visible) span { display: none; }
  .ages button:focus-visible { opacity: 1; }

  .ages span {
    position: fixed;
    padding: 0 0.5rem;
    border-radius: 0.5rem;
    background: #000d;
    white-space: nowrap;
    pointer-events: none;
  }

  /* If another dot has the focus, its name already has that place. */
  .ages:has(:focus-visible) button:not(:focus-visible) span { margin-bottom: 1.5em; }
}
