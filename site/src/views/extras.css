ul:not(:has(li)) { display: none }
li div, .not-added { overflow-wrap: anywhere }
form { display: grid; grid-template-columns: 2fr 1.5fr 1fr auto; gap: 0.6rem; align-items: end }
form button { align-self: end }
input, select { width: 100%; min-width: 0 }

@media (max-width: 44rem) {
  form { grid-template-columns: 1fr 1fr }
}
