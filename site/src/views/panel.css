.score {
  display: flex;
  gap: 1.75rem;
  margin: 0;
}

.score dd :global(.stars) { font-size: 0.75em }
.score div { display: block }

.score dt {
  color: var(--muted-foreground);
  font-size: 0.72rem;
  letter-spacing: 0.1em;
  text-transform: uppercase;
}

.score dd {
  margin: 0;
  font: 700 1.7rem/1.2 var(--font-heading);
}

/* It has room for its longest message, so that the buttons below it stay put. */
.news {
  --tone: #4fd1e8;

  display: grid;
  align-content: center;
  gap: 0.6rem;
  min-height: 8.25rem;
  padding: 0.8rem 1rem;
  border: 1px solid color-mix(in srgb, var(--tone) 35%, transparent);
  border-radius: var(--radius);
  background: color-mix(in srgb, var(--tone) 10%, transparent);
  font-size: 1rem;
}

.news.refused { --tone: #ff8f8f }
.news.drained { --tone: #8ff0b4 }
.news.flooded { --tone: #ffb866 }

.news h3 {
  color: var(--tone);
  font-size: 1.15rem;
}

.onward {
  display: flex;
  flex-wrap: wrap;
  gap: 0.5rem;
}

.onward button {
  flex: auto;
  font-size: 0.875rem;
}

.controls {
  display: grid;
  grid-auto-columns: 1fr;
  grid-auto-flow: column;
  gap: 0.5rem;
}

.controls button {
  flex-direction: column;
  gap: 0.2rem;
  height: auto;
  padding: 0.55rem 0;
  font-size: 0.82rem;
}

.verified, .copy {
  display: flex;
  align-items: center;
  gap: 0.5rem;
  color: var(--muted-foreground);
}

.verified { margin-top: auto }

@media (max-width: 760px), (max-height: 520px) {
  .score { gap: 1rem }
  .score dd { font-size: 1.25rem }

  .news {
    min-height: 5.25rem;
    padding-block: 0.5rem;
    font-size: 0.9rem;
  }
}
