header { justify-content: space-between }
hgroup { max-width: 46rem }
.verdicts { display: grid; grid-template-columns: repeat(auto-fill, minmax(16.5rem, 1fr)); gap: 1rem }

section { --tone: var(--muted-foreground); display: flex; flex-direction: column; gap: 0.6rem }
section.pays { --tone: var(--primary-text); border-color: var(--primary) }
h3 { flex-wrap: nowrap; font-size: 1rem; overflow-wrap: anywhere }
section p { margin: 0 }
.verdict { color: var(--tone); font: 700 1.25rem var(--font-heading) }

.bar p, li { display: flex; justify-content: space-between; margin: 0; font-variant-numeric: tabular-nums }
.bar div { height: 0.55rem; border-radius: 1rem; background: var(--tone) }
.bar.fee div { background: light-dark(#cfc8ba, #4d524e) }

.savings { flex: 1; margin: 0.3rem 0; padding: 0; color: var(--muted-foreground); font-size: 0.8rem }
.segmented { display: flex; width: 100% }
.segmented button { flex: auto; padding-inline: 0.4rem }
