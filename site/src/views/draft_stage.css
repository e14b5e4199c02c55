/* Without an edge, a field of gaps wouldn't show where its squares are. */
.square {
  position: relative;
  box-shadow: inset 0 0 0 1px #ffffff40;
}

.square[aria-current="true"] { box-shadow: inset 0 0 0 3px #ffd76a, inset 0 0 0 5px #4d330080 }

/* An arrowhead points the way that typing will go. */
.square[aria-current="true"]::after {
  content: "";
  position: absolute;
  z-index: 1;
  inset: calc(50% - 7px) -9px auto auto;
  width: 10px;
  height: 14px;
  background: #ffb020;
  clip-path: polygon(0 0, 100% 50%, 0 100%);
  pointer-events: none;
}

.square.down[aria-current="true"]::after {
  inset: auto auto -11px calc(50% - 5px);
  rotate: 90deg;
}
