@import "stet/look";

@palette { color: #f0b34a; gray: warm }

:root {
  --font-heading: "Iowan Old Style", "Palatino Linotype", Palatino, Georgia, serif;
  --open: #4fd07d;
  --closed: #ea5545;
}

/* The cellar is always dark, whatever the device prefers. */
:root, body, .page { --background: light-dark(#fff, #191210); background: #191210; }

/* The page is only as wide as lets the whole cellar fit the window's height. */
.page {
  max-width: max(68rem, (100dvh - 9.5rem) * 1.47 + 24rem);
  margin: auto;
  padding: 0.75rem 1rem 1rem;
  outline: none;
}

.page > header { display: flex; flex-wrap: wrap; gap: 0.5rem 1rem; align-items: center; margin-bottom: 0.75rem; }
.page > header h1 { margin: 0 auto 0 0; font-size: 1.5rem; }

.cellar {
  display: grid;
  grid-template: auto 1fr / minmax(0, 1fr) 21rem;
  gap: 0.6rem 1rem;
  align-items: start;
}
.brief { margin: 0; }
.side { display: grid; grid-area: 1 / 2 / 3; gap: 0.6rem; }

.panel {
  display: grid;
  gap: 0.55rem;
  padding: 0.8rem 0.9rem;
  border: 1px solid #44352d;
  border-radius: 12px;
  background: #251b17;
}
.panel h2 { margin: 0; font-size: 1.1rem; }
.panel p { margin: 0; }

h1, h2, h3 { font-family: var(--font-heading); }

/* A question can have an own job's name in it, which may be one long word. */
dialog.confirm { overflow-wrap: anywhere; }

.picture { display: block; width: 100%; }

/* The coach's ring is drawn outside the control, and leaves its outline free for the focus. */
.hinted:not(.spot) { position: relative; z-index: 1; }
.hinted { scroll-margin-block: 11rem 1rem; }
.hinted::after {
  content: "";
  position: absolute;
  inset: -4px;
  border: 3px solid #fff3c9;
  border-radius: inherit;
  box-shadow: 0 0 14px 2px #f0b34a;
  pointer-events: none;
}

@media (prefers-reduced-motion: no-preference) {
  .hinted::after { animation: beckon 0.8s ease-in-out infinite alternate; }
}

@keyframes beckon { to { opacity: 0.35; } }

.swatch {
  display: inline-block;
  flex: none;
  width: 0.75em;
  height: 0.75em;
  margin-inline-end: 0.4em;
  border-radius: 50%;
  box-shadow: 0 0 0 1px #fff6;
}

@media (width < 60rem) {
  .cellar { display: flex; flex-direction: column; align-items: stretch; }
  .side { display: contents; }
}
