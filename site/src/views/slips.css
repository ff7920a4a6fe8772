.slips { display: grid; grid-template-columns: repeat(auto-fit, minmax(13rem, 1fr)); gap: 0.75rem }
.slip { padding: 0; overflow: hidden; break-inside: avoid }

/* Slips that stand side by side share two rows, so their sums start level. */
.slip { display: grid; grid-row: span 2; grid-template-rows: subgrid; gap: 0 }

.heading { background: var(--cash-fill) }
h3, .instruction { margin: 0; padding-inline: 0.9rem }
h3 { padding-top: 0.8rem; font-size: 0.9rem }
.instruction { padding-bottom: 0.7rem; font: 700 1.6rem/1.2 var(--font-heading) }
.by-day { margin: 0; padding: 0 0.9rem 0.7rem; font-size: 0.9rem }
.by-day li { display: flex; justify-content: space-between; margin: 0; font-variant-numeric: tabular-nums }

dl { display: grid; grid-template-columns: 1fr auto; gap: 0.15rem 0.4rem; margin: 0.8rem 0.9rem }
dt, dd { margin: 0; font-size: 0.76rem; font-weight: 400 }
dd { font-variant-numeric: tabular-nums; text-align: end }
.for-later { margin: 0 0.9rem 0.8rem; color: var(--cash); font-size: 0.76rem; font-weight: 600 }
