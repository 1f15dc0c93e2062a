.grip:enabled { z-index: 1; cursor: grab; touch-action: none; }
.grip[aria-expanded="true"] { box-shadow: 0 0 0 3px #f0b34a; cursor: grabbing; }

.grip span {
  position: absolute;
  top: 62%;
  right: 82%;
  padding: 0 0.7cqw;
  border-radius: 1cqw;
  background: #f0b34a;
  color: #2a1d18;
  font-size: 1.35cqw;
  font-weight: 600;
  line-height: 1.5;
}

.socket { border: 2px dashed #f0b34a; background: #f0b34a30; }
.socket.near { border-style: solid; background: #f0b34a90; scale: 1.25; }
