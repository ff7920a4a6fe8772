.screen-tabs { position: sticky; top: 0; z-index: 2; background: var(--paper) }
.screen-tabs :global([role="tab"]) { min-height: 3rem; font-size: 1.05rem; font-weight: 600 }

/* A short screen would otherwise pull the page, and the tabs, out from under the pointer. */
.screen { min-height: 60vh; padding-top: 1.25rem }
