/* Sizes are in cqw, a hundredth of the picture's width, so that they scale with it. */
.spot {
  position: absolute;
  width: 5cqw;
  height: 5cqw;
  min-height: 0;
  padding: 0;
  translate: -50% -50%;
  border-radius: 50%;
  cursor: pointer;
}
.spot:enabled:hover { background: #fff2; box-shadow: 0 0 0 2px #fffa; }
.spot:disabled { cursor: default; opacity: 1; }

.culprit { box-shadow: 0 0 0 4px var(--closed), 0 0 26px 10px var(--closed); }

.board {
  position: absolute;
  top: 1cqw;
  width: 24.5cqw;
  min-height: 6.2cqw;
  padding: 0.5cqw 1cqw;
  translate: -50%;
  border: 0.3cqw solid #8a6238;
  border-radius: 0.5cqw;
  outline: none;
  background: #1f2623;
  box-shadow: 0 0.3cqw 0.8cqw #0008;
  color: #eee9dc;
  font-size: 1.45cqw;
  line-height: 1.35;
  font-variant-numeric: tabular-nums;
}
.board-tub { width: 13.5cqw; }
.board h3 {
  display: flex;
  justify-content: space-between;
  align-items: baseline;
  font-size: 1.8cqw;
  line-height: 1.35;
}
.board h3 span { color: #f0d79a; font: 400 1.45cqw var(--font-sans); }
.board p { margin: 0; }

.check {
  display: block;
  width: 100%;
  min-height: 0;
  border-radius: 0.4cqw;
  background: #fff2;
  font: inherit;
  text-align: center;
  cursor: pointer;
}
.check:hover { background: #fff4; }
