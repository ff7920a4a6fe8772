.stay { margin-top: 0.75rem }
.no-night { margin: 0.75rem 0 0 }

/* All four choices fit in a phone's card. */
@media (max-width: 30rem) {
  .stay { display: flex; width: 100% }
  .stay button { flex: auto; padding-inline: 0.3rem }
}
