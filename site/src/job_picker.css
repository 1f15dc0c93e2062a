nav { display: flex; gap: 0.25rem; max-width: 100%; overflow-x: auto; outline: none; }

button { flex: none; padding-inline: 0.7rem; color: var(--muted-foreground); }
button.icon { margin-inline-start: -0.25rem; padding-inline: 0; }
button[aria-current="page"] { background: #3a2b23; color: var(--foreground); }

@media (width < 60rem) {
  nav { order: 1; width: 100%; }
}
