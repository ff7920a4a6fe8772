/* A phone drops the day, to leave room for the cash that's left. */
@media (max-width: 30rem) {
  .ledger :global(tr > :first-child) { display: none }
  .ledger :global(tr > *) { padding-inline: 0.2rem; font-size: 0.8rem }
}
