/* A phone packs the columns, to leave room for the cash that's left. */
@media (max-width: 30rem) {
  .ledger { padding-inline: 0.5rem }
  .ledger :global(tr > *) { padding-inline: 0.2rem; font-size: 0.8rem }
  .ledger :global(td:nth-child(2)) { white-space: normal }
}
