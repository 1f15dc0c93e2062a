.toolbar { display: flex; flex-wrap: wrap; gap: 0.5rem 0.25rem; justify-content: space-between; }
.toolbar button { padding-inline: 0.6rem; }
.sweep { width: 100%; }
