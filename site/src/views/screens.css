.screen-bar { position: sticky; top: 0; z-index: 5; background: var(--paper) }
.running { position: absolute; inset: 0.9rem 0 auto auto; margin: 0; color: var(--muted-foreground) }
.running strong { color: var(--cash) }
.next { margin-top: 1.25rem }
.next button { background: var(--foreground); color: var(--background) }
.screen-tabs :global([role="tab"]) { min-height: 3rem; font-size: 1.05rem; font-weight: 600 }

/* A short screen would otherwise pull the page, and the tabs, out from under the pointer. */
.screen { min-height: 60vh; padding-top: 1.25rem }

/* The browser knows nothing of the bar, and would scroll a focused control to just behind it. */
.screen :global(*) { scroll-margin-top: 4rem }
