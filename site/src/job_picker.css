nav { display: flex; flex: 1 1 0; flex-wrap: wrap; gap: 0.25rem; justify-content: safe flex-end; overflow-x: auto; outline: none; }

.own { display: flex; flex: none; }

button { flex: none; padding-inline: 0.7rem; color: var(--muted-foreground); }
button.icon { padding-inline: 0; }
button[aria-current="page"] { background: #3a2b23; color: var(--foreground); }

@media (width < 60rem) {
  nav { flex: none; flex-wrap: nowrap; justify-content: flex-start; order: 1; width: 100%; }
}
