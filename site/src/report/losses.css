.losses { display: grid; gap: 0.6rem; }
.losses h2 { margin-bottom: 0; }

h3 { margin: 0; font-size: 1.1rem; }

footer { display: flex; flex-wrap: wrap; gap: 0.5rem; justify-content: space-between; align-items: center; }
.cause b { color: #f0b34a; }

.steps { margin: 0; padding-inline-start: 2.2em; font-size: 0.9rem; }
.steps li { margin: 0.2rem 0; }
.steps li::marker { color: var(--muted-foreground); }
