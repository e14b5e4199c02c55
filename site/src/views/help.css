.help { width: 32rem }

.examples {
  display: flex;
  flex-wrap: wrap;
  gap: 0.75rem 2rem;
}

figure { margin: 0 }

figcaption {
  margin-top: 0.3rem;
  color: var(--muted-foreground);
}

.blocks {
  display: flex;
  gap: 2px;
}

.blocks > * {
  display: grid;
  place-items: center;
  width: 2.3rem;
  height: 2.3rem;
  border-radius: 5px;
  background: #ffc4c0;
  color: #0f2450;
  font: 700 1.2rem var(--font-heading);
}

.allowed .blocks span { background: #bdf5d2 }

.blocks del {
  background: #1a8fd0;
  color: #ffffff80;
  text-decoration: none;
}

ul {
  display: grid;
  gap: 0.3rem;
  margin: 1rem 0;
}

.keys p { margin: 0 }

.keys {
  display: grid;
  gap: 0.5rem;
  padding-top: 0.9rem;
  border-top: 1px solid var(--border);
}

@media (hover: none) and (pointer: coarse) {
  .keys { display: none }
}
