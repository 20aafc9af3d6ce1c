.ending { display: grid; gap: 0.6rem; text-align: center }
.award { display: flex; justify-content: center; margin: 0; font-size: 2.6rem }
h2 { margin: 0 0 0.4rem; font-size: 1.7rem }
button { min-height: 2.7rem }

@media (prefers-reduced-motion: no-preference) {
  .award { animation: award 0.6s cubic-bezier(0.3, 1.7, 0.5, 1) }
}

@keyframes award { from { scale: 0.2; opacity: 0 } }
