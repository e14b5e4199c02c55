.preview {
  display: grid;
  align-content: start;
  gap: 0.4rem;
  min-height: 6rem;
}

.pieces {
  display: flex;
  align-items: center;
  gap: 0.4rem;
  height: 1.8rem;
}

.direction {
  width: 3.4rem;
  color: var(--muted-foreground);
}

b {
  display: flex;
  align-items: center;
  gap: 0.3rem;
  padding: 0.1rem 0.5rem;
  border-radius: 6px;
  font-family: var(--font-heading);
  font-size: 1rem;
  letter-spacing: 0.06em;
}

.allowed { background: #bdf5d2; color: #0c4028 }
.broken { background: #ffc4c0; color: #73141c }

/* A finger can't point, so the preview only appears there after a refusal. */
@media (hover: none) and (pointer: coarse) {
  .preview { min-height: 0 }
  .preview > .muted { display: none }
}
