.halt { border-color: var(--closed); outline: none; background: #3a1715; }
h2 { display: flex; gap: 0.4em; align-items: center; color: #ffb3aa; font-size: 1.4rem; }
