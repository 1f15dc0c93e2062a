.scale { fill: #fff; opacity: 0.8; font-size: 11px; }

.lid { fill: var(--closed); transform-origin: -14px -12px; transition: rotate 0.25s, fill 0.25s; }
.lid.open { fill: var(--open); rotate: -60deg; }
