.glint { stroke: #fff; stroke-width: 2.5; stroke-linecap: round; stroke-dasharray: 9 21; opacity: 0.55; }

@media (prefers-reduced-motion: no-preference) {
  .glint { animation: fall 0.2s linear infinite; }
}

@keyframes fall { to { stroke-dashoffset: -30; } }
