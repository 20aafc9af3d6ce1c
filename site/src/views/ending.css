.ending { display: grid; gap: 0.6rem; text-align: center }
.award { font-size: 2.6rem; line-height: 1 }
h2 { margin-bottom: 0.4rem; font-size: 1.7rem; letter-spacing: 0 }
button { min-height: 2.7rem }

@media (prefers-reduced-motion: no-preference) {
  .award { animation: award 0.6s cubic-bezier(0.3, 1.7, 0.5, 1) }
}

@keyframes award { from { scale: 0.2; opacity: 0 } }
