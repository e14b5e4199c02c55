.stars {
  display: inline-flex;
  gap: 0.1em;
  vertical-align: middle;
}

.stars svg {
  width: 1em;
  height: 1em;
}

.earned { color: #ffd76a; fill: currentColor }
.missed { color: #6478ab }
