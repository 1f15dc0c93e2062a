.job-form { width: 38rem; max-width: calc(100vw - 1rem); }
h2 { font-size: 1.5rem; }

.entries { display: grid; grid-template-columns: repeat(3, minmax(0, 1fr)); gap: 0.75rem; align-items: start; }
.entry { display: grid; gap: 0.25rem; }
input, select { width: 100%; min-width: 0; }
#shortage { outline: none; }

@media (width < 34rem) {
  .entries { grid-template-columns: repeat(2, minmax(0, 1fr)); }
}
