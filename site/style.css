@import "stet/look";

@palette { color: #2c6a4f; gray: warm }

:root {
  --font-heading: "Iowan Old Style", "Palatino Linotype", Georgia, serif;
  --radius: 10px;
  --paper: light-dark(#f7f3ea, #161a18);
  --sky: light-dark(#cfe4ee, #14222f);
  --haze: light-dark(#f6eedb, #2a3540);
  /* Cash is this color wherever it appears. */
  --cash: light-dark(#8f4a05, #f3b65c);
  --cash-fill: light-dark(#f8dca6, #54401d);
}

html, body { background: var(--paper) }

/* Centers a band of the page, and keeps it to a readable width. */
.measure { max-width: 76rem; margin-inline: auto; padding-inline: clamp(0.75rem, 3vw, 1.5rem) }

h2 { font: 700 1.45rem/1.15 var(--font-heading) }

/* A wide column and a narrow one, which goes below it on a small screen. */
.with-aside { display: grid; grid-template-columns: minmax(0, 1fr); gap: 1.25rem; align-items: start }

@media (min-width: 60rem) {
  .with-aside { grid-template-columns: minmax(0, 1fr) 22rem }
}

@media print {
  :root { --paper: #fff; font-size: 11.5px; print-color-adjust: exact }
  .screen-only { display: none !important }
}
