.title {
  display: flex;
  align-items: baseline;
  justify-content: space-between;
}

.title h2 { font-size: 1.4rem }

/* It has room for two lines, so that the buttons below it stay put. */
.verdict {
  --tone: #4fd1e8;

  display: grid;
  gap: 0.4rem;
  padding: 0.5rem 1rem 0.8rem;
  border: 1px solid color-mix(in srgb, var(--tone) 35%, transparent);
  border-radius: var(--radius);
  background: color-mix(in srgb, var(--tone) 10%, transparent);
  font-size: 1rem;
}

.verdict.unready { --tone: #ff8f8f }
.verdict.ready { --tone: #8ff0b4 }

.verdict p {
  align-content: center;
  min-height: 2lh;
}

.onward, .tools {
  display: flex;
  gap: 0.5rem;
}

.onward button { flex: 1 }

.tools button {
  flex: auto;
  flex-direction: column;
  gap: 0.2rem;
  height: auto;
  padding: 0.55rem 0;
  font-size: 0.82rem;
}

.shape {
  display: grid;
  grid-template-columns: auto minmax(0, 1fr);
  align-items: center;
  gap: 0.4rem 0.75rem;
}

.shape > :is(span, label) {
  color: var(--muted-foreground);
  font-size: 0.72rem;
  font-weight: 400;
  letter-spacing: 0.1em;
  text-transform: uppercase;
}

.segmented {
  display: flex;
  width: auto;
}

.segmented button {
  flex: 1;
  min-width: 0;
  padding-inline: 0;
}

.keys { font-size: 0.82rem }

@media (max-width: 760px), (max-height: 520px) {
  .verdict, .tools { order: -1 }

  .verdict {
    padding: 0.25rem 0.75rem 0.6rem;
    font-size: 0.9rem;
  }

  .title h2 { font-size: 1.1rem }
}

@media (hover: none) and (pointer: coarse) {
  .keys { display: none }
}
