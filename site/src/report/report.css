.report { display: grid; grid-template-columns: minmax(0, 3fr) minmax(0, 2fr); gap: 1.5rem 2.5rem; align-items: start; }

.verdict { display: grid; gap: 0.8rem; align-self: center; }
.snapshot { overflow: hidden; border-radius: 12px; }
.story { display: grid; gap: 1.5rem; }

.report :global(section > h2:first-child) { margin-top: 0; }

@media (width < 60rem) {
  .report { grid-template-columns: minmax(0, 1fr); }
  .snapshot { display: none; }
}

/* A count of rows beside the liters would read as one more figure. */
.report :global(.table-count) { display: none; }
.report :global(tbody tr:not(.table-group) td:first-child) { padding-inline-start: 2.6rem; }
