.link-dialog { width: 32rem; max-width: calc(100vw - 2rem); }
h2 { font-size: 1.5rem; }

/* One click or tap selects all of it. */
.address { padding: 0.6rem; border-radius: 8px; background: #191210; font-family: monospace; word-break: break-all; user-select: all; }
