@import "stet/look";

@palette { color: #e9a825; gray: warm }

/* A red-oxide threshold before dawn, with rice flour and turmeric on it. */
:root {
  --flour: #fffaf0;
  --soot: #24100c;
  --turmeric: #f5bd45;
  --alarm: #e0173c;
  --font-heading: "Iowan Old Style", "Palatino Linotype", Palatino, Georgia, serif;
}

.floor {
  height: 100dvh;
  background: radial-gradient(circle at 50% 45%, #5a2015, #3a130d);
}
