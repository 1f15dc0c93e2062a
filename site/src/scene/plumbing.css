.handle { fill: var(--closed); stroke: #0008; transition: rotate 0.25s, fill 0.25s; }
.handle.open { fill: var(--open); rotate: 90deg; }

.caption { fill: #e6d6bd; font-size: 13px; text-anchor: end; paint-order: stroke; stroke: #2a1d18; stroke-width: 4; }

.pointer { transition: rotate 0.15s; }
.pointer.to-tank { rotate: -90deg; }

.bubbles { stroke: #fff; stroke-width: 3; stroke-linecap: round; stroke-dasharray: 0 36; opacity: 0.7; }

@media (prefers-reduced-motion: no-preference) {
  .bubbles { animation: bubble 0.4s linear infinite; }
  .impeller.running { animation: spin 0.7s linear infinite; }
}

@keyframes bubble { to { stroke-dashoffset: 36; } }
@keyframes spin { to { rotate: 360deg; } }
