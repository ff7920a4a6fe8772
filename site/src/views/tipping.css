.tipping { display: grid; gap: 0.4rem }
span { font-size: 0.875rem; font-weight: 500 }
.segmented { display: flex; width: 100% }
.segmented button { flex: auto; padding-inline: 0.4rem }
