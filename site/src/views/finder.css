.finder { display: flex; align-items: center; justify-content: end; gap: 0.2rem; height: 2rem; margin: 0 }
.refusal { flex: 1; margin: 0; color: #ffb4a0; font-size: 0.78rem; line-height: 1.1 }

input, button { flex: none; width: 2rem; min-width: 0; height: 2rem; min-height: 0; margin: 0; padding: 0 }
input { width: 2.5rem; text-align: center }
