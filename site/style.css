@import "stet/look";

@palette { color: #f0b43c; gray: warm }

:root {
  --font-heading: "Iowan Old Style", "Palatino Linotype", Palatino, Georgia, serif;
  --ink: #211915;
  --chalk: #fffaf0;
  --grout: #3b342f;
  --gold: #f5c04a;
  --bench: #332822;
}

body {
  min-height: 100dvh;
  background: radial-gradient(120% 90% at 70% 10%, #3a2b22, var(--ink) 75%) var(--ink);
}
