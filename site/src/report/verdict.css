h2 { display: flex; flex-wrap: wrap; gap: 0 0.5em; margin: 0; outline: none; font-size: 2.2rem; }
p { margin: 0; overflow-wrap: anywhere; }
.summary { font-size: 1.15rem; }

.stars { color: #8a776a; white-space: nowrap; }
.earned { color: #f0b34a; }

.bar { display: flex; gap: 2px; height: 1.6rem; overflow: hidden; border-radius: 6px; }
.bar span { min-width: 3px; }

.fates { display: flex; flex-wrap: wrap; gap: 0.25rem 1.25rem; margin: 0; padding: 0; list-style: none; }
.fates li { margin: 0; }
