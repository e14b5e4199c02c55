.stage {
  grid-area: stage;
  position: relative;
  overflow: hidden;
  background: #101c3d;
  user-select: none;
}

canvas {
  position: absolute;
  inset: 0;
  width: 100%;
  height: 100%;
}

.squares {
  position: absolute;
  display: grid;
  grid-auto-columns: 1fr;
  grid-auto-rows: 1fr;
}

.squares :global(button) {
  min-width: 0;
  min-height: 0;
  padding: 0;
  border-radius: 12%;
  background: none;
  cursor: default;
  touch-action: manipulation;
  -webkit-tap-highlight-color: transparent;
}

.squares :global(button.ice) { cursor: pointer }

.squares :global(button:focus-visible) {
  outline: 3px solid #ffd76a;
  outline-offset: 0;
}
