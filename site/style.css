@import "stet/look";

@palette { color: #e0a23c; gray: warm }

:root {
  --font-heading: "Iowan Old Style", "Palatino Linotype", Palatino, Georgia, serif;
  --open: #4fd07d;
  --closed: #ea5545;
}

.picture { display: block; width: 100%; }

.swatch {
  display: inline-block;
  flex: none;
  width: 0.75em;
  height: 0.75em;
  margin-inline-end: 0.4em;
  border-radius: 50%;
  box-shadow: 0 0 0 1px #fff6;
}
