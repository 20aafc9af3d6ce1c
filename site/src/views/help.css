.help { width: min(36rem, 100vw - 1.5rem); background: #2c221c }

dl { display: grid; grid-template-columns: auto 1fr; gap: 0.55rem 1rem; margin-block: 1rem }
dt { color: var(--gold); font-weight: 600 }
dd { margin: 0; color: var(--soft) }
