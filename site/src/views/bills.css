.receipts {
  display: grid;
  grid-template-columns: repeat(auto-fill, minmax(17rem, 1fr));
  gap: 1rem;
  align-items: start;
}

@media print {
  h2 { break-after: avoid }
  .receipts { grid-template-columns: repeat(3, minmax(0, 1fr)) }
}
