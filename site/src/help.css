.help { width: 42rem; max-width: calc(100vw - 2rem); }
h2 { outline: none; font-size: 1.5rem; }
b { color: #f0b34a; }
