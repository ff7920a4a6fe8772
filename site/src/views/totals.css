dl { display: grid; grid-template-columns: repeat(4, 1fr); gap: 1rem; margin: 0 }
dl > div { padding-inline-start: 1rem; border-inline-start: 2px solid var(--border) }
dt { color: var(--foreground); font-size: 0.85rem; font-weight: 600 }
dd { margin: 0; color: var(--muted-foreground); font-size: 0.85rem }
.figure { color: var(--foreground); font: 700 1.9rem/1.2 var(--font-heading) }
.cash { color: var(--cash) }

@media (max-width: 44rem) {
  dl { grid-template-columns: 1fr 1fr }
  .figure { font-size: 1.5rem }
}
