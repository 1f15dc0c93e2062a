.scale { fill: #fff; opacity: 0.8; font-size: 11px; }

.lid { fill: var(--closed); transform-origin: -14px -12px; transition: rotate 0.25s, fill 0.25s; }
.lid.open { fill: var(--open); rotate: -60deg; }

.wall { transition: scale 0.5s cubic-bezier(0.3, 1.8, 0.6, 1); }
.crumpled { scale: 0.82 1; }
.bulging { scale: 1.12 1; }
