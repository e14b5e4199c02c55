.shortest {
  display: grid;
  gap: 0.4rem;
  padding-top: 0.9rem;
  border-top: 1px solid var(--border);
}

.title {
  display: flex;
  align-items: baseline;
  justify-content: space-between;
}

.words {
  color: var(--muted-foreground);
  font-size: 0.82rem;
  line-height: 1.7;
  letter-spacing: 0.04em;
  word-spacing: 0.45em;
}

.word-list [role="status"] { overflow-wrap: anywhere }

/* A fixed height keeps the dialog from jumping about as the matches change. */
.matches {
  height: 14rem;
  overflow-y: auto;
}
