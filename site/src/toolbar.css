.toolbar { display: flex; gap: 0.25rem; justify-content: space-between; }
.toolbar button { padding-inline: 0.6rem; }
