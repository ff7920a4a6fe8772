.day-tabs { gap: 0.4rem; margin-bottom: 1.25rem; border: 0; box-shadow: none }

.day-tabs :global([role="tab"]) {
  display: grid;
  flex: 1 0 7rem;
  gap: 0;
  align-content: start;
  height: auto;
  padding: 0.5rem;
  border: 1px solid var(--border);
  border-radius: var(--radius);
  background: var(--card);
  line-height: 1.3;
}

.day-tabs :global([role="tab"][aria-selected="true"]) {
  background: var(--foreground);
  color: var(--background);
  box-shadow: none;
}

.day-tabs small { color: inherit; font-weight: 400 }
.day-tabs .rest { font-style: italic }

/* A mouse can't swipe, so a long walk's days go on to a second row. */
@media (min-width: 64rem) {
  .day-tabs { display: grid; grid-template-columns: repeat(auto-fit, minmax(7rem, 1fr)) }
}

/* The bill stays in sight while the picks beside it change. */
@media screen and (min-width: 60rem) {
  aside { position: sticky; top: 3.75rem; max-height: calc(100dvh - 4.25rem); overflow-y: auto }
}
