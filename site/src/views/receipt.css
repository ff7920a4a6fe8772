.receipt {
  padding: 1rem 1.1rem;
  border: 1px solid var(--border);
  border-top: 4px solid var(--primary);
  border-radius: 3px;
  background: var(--card);
  box-shadow: 0 4px 14px -8px #0005;
  font-size: 0.85rem;
  break-inside: avoid;
}

header { padding-bottom: 0.6rem; text-align: center }
header p { margin: 0; color: var(--muted-foreground) }
section, footer { padding-block: 0.5rem; border-top: 1px dashed var(--input) }
footer { padding-bottom: 0 }
h3 { padding-bottom: 0.2rem; font-size: inherit }

.entry { display: flex; flex: 1; gap: 0.75rem; justify-content: space-between; margin: 0 }
.entry > span:first-child { overflow-wrap: anywhere }
.entry small { color: var(--muted-foreground); font-size: 0.75rem }
.amount { flex: none; font-variant-numeric: tabular-nums }
.total { font-size: 1rem; font-weight: 700 }
.left { margin-top: 0.3rem; color: var(--cash); font-weight: 700 }

.fetch {
  display: flex;
  gap: 0.4rem;
  align-items: center;
  margin: 0 -0.5rem 0.5rem;
  padding: 0.35rem 0.5rem;
  border-radius: 6px;
  background: var(--cash-fill);
  font-weight: 700;
}
