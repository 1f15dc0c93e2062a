.glass { display: block; width: 100%; max-height: 8rem; }
.glass text { fill: var(--muted-foreground); font-size: 13px; text-anchor: end; }
.glass text.chosen { fill: var(--foreground); font-weight: 600; }

.cell { transition: fill 0.08s; }

.pointer { transition: rotate 0.15s; }
.pointer.to-tank { rotate: 180deg; }

.reading {
  display: flex;
  justify-content: space-between;
  margin: 0;
  font-size: 0.85rem;
  font-variant-numeric: tabular-nums;
  white-space: nowrap;
}
