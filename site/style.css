@import "stet/look";
@import "./layouts.css";

@palette { color: #f0b43c; gray: warm }

:root {
  --font-heading: "Iowan Old Style", "Palatino Linotype", Palatino, Georgia, serif;
  --ink: #211915;
  --chalk: #fffaf0;
  --soft: #cdbca8;
  --grout: #3b342f;
  --gold: #f5c04a;
  --aim: #7df3ff;
}

h1, h2 { font-family: var(--font-heading); letter-spacing: 0 }

.workshop { background: radial-gradient(110% 90% at 70% 15%, #46342a, var(--ink) 80%) }
