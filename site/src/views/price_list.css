/* The look strips the top from a section that begins a tab's panel. */
.price-list { padding-top: 1.25rem; border: 1px solid var(--border) }
