.picker {
  width: 46rem;
  max-width: calc(100vw - 1.5rem);
}

h3 {
  margin: 1rem 0 0.5rem;
  color: var(--muted-foreground);
  font-size: 0.95rem;
}

.title {
  display: flex;
  align-items: baseline;
  justify-content: space-between;
  margin-bottom: 0.25rem;
}

.fresh {
  display: grid;
  grid-template-columns: repeat(auto-fill, minmax(9.5rem, 1fr));
  gap: 0.5rem;
}

.levels, .homemade {
  display: grid;
  grid-template-columns: repeat(auto-fill, minmax(13rem, 1fr));
  gap: 0.5rem;
  margin: 0;
  padding: 0;
  list-style: none;
}

.levels li { margin: 0 }

.homemade { grid-template-columns: repeat(auto-fill, minmax(16rem, 1fr)) }

.homemade li {
  display: flex;
  align-items: center;
  margin: 0;
}

.homemade .dam {
  flex: 1;
  align-self: stretch;
}

.dam {
  display: grid;
  grid-template-columns: auto 1fr;
  align-items: center;
  gap: 0 0.7rem;
  width: 100%;
  padding: 0.5rem 0.6rem;
  border-radius: var(--radius);
  background: var(--secondary);
  text-align: left;
}

.dam:hover { background: #27396a }
.dam[aria-current="true"] { box-shadow: inset 0 0 0 2px #4fd1e8 }

.ordinal {
  display: grid;
  grid-row: span 2;
  place-items: center;
  width: 2.4rem;
  height: 2.4rem;
  border-radius: 6px;
  background: linear-gradient(#fff, #d9f4fd);
  box-shadow: inset 0 -3px #8fcbe8;
  color: #0f2450;
  font: 700 1.1rem var(--font-heading);
}

.name {
  font-weight: 600;
  white-space: pre-wrap;
  overflow-wrap: anywhere;
}

.size { white-space: nowrap }

small {
  display: flex;
  align-items: center;
  justify-content: space-between;
  color: var(--muted-foreground);
}
