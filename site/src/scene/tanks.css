/* A figure is 11 px high where the picture is smallest, and its outline shows it on a white wine. */
.scale { fill: #fff; font-size: 16px; paint-order: stroke; stroke: #2c2f34; stroke-width: 3; stroke-linejoin: round; }

.lid { fill: var(--closed); transform-origin: -14px -12px; transition: rotate 0.25s, fill 0.25s; }
.lid.open { fill: var(--open); rotate: -60deg; }

.wall { transition: scale 0.5s cubic-bezier(0.3, 1.8, 0.6, 1); }
.crumpled { scale: 0.82 1; }
.bulging { scale: 1.12 1; }
