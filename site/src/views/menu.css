header { align-items: start }

h3 {
  margin-block: 1rem 0.3rem;
  padding-top: 0.7rem;
  border-top: 1px solid var(--border);
  color: var(--muted-foreground);
  font: 600 0.72rem var(--font-sans);
  letter-spacing: 0.06em;
  text-transform: uppercase;
}

.item {
  display: grid;
  grid-template-columns: 8rem minmax(0, 1fr) 3.2rem;
  gap: 0.2rem 0.5rem;
  align-items: center;
  padding-block: 0.3rem;
}

.item-title { line-height: 1.2 }
.item-title small { display: block; color: var(--primary-text); font-size: 0.72rem }
.picks { display: flex; flex-wrap: wrap; gap: 0.25rem }

/* A pick is as wide as its name needs. A name is broken only if a whole row is too narrow. */
.pick {
  display: flex;
  flex: 1 1 4.2rem;
  flex-direction: column;
  gap: 0;
  align-items: center;
  min-width: fit-content;
  max-width: 10rem;
  padding: 0.25rem 0.4rem;
  border: 1px dashed var(--input);
  border-radius: var(--radius);
  color: var(--muted-foreground);
  line-height: 1.15;
}

.pick:hover { border-style: solid; background: var(--muted) }
.pick span { overflow-wrap: anywhere; text-align: center; white-space: normal }
.pick small { color: inherit; font-size: 0.75rem; font-variant-numeric: tabular-nums }

.pick[aria-pressed="true"] {
  border: 1px solid var(--primary);
  background: var(--primary);
  color: var(--primary-foreground);
}

.repeat { margin-top: 1rem }

@media (max-width: 44rem) {
  .item { grid-template-columns: 1fr auto }
  .picks { grid-area: 2 / 1 / 3 / 3 }
}
