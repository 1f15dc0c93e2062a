/* On a phone the cellar scrolls sideways, so that its valves stay large enough to touch. */
.scroller { overflow-x: auto; border-radius: 12px; }

.scene { position: relative; min-width: 700px; container-type: inline-size; user-select: none; }

.tally {
  position: absolute;
  bottom: 1cqw;
  left: 1cqw;
  display: flex;
  gap: 1.4cqw;
  margin: 0;
  padding: 0.3cqw 1.1cqw;
  border-radius: 2cqw;
  background: #17120fc0;
  color: #eee9dc;
  font-size: 1.45cqw;
  font-variant-numeric: tabular-nums;
  pointer-events: none;
}

.swipe { display: none; margin: 0; font-size: 0.8rem; text-align: center; }

@media (max-width: 732px) {
  .swipe { display: block; }
}
