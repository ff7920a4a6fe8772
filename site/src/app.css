header { justify-content: space-between; padding-block: 1.5rem 1rem }
h1 { font-size: clamp(1.9rem, 5vw, 2.6rem); line-height: 1.1; letter-spacing: -0.01em }
main { display: grid; grid-template-columns: minmax(0, 1fr); gap: 1.25rem }
footer { padding-block: 3rem 2rem; font-size: 0.85rem }
