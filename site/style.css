@import "stet/look";

@palette { color: #f5bd45; gray: warm }

/* A red-oxide threshold before dawn, with rice flour and turmeric on it. */
:root {
  /* These three have a meaning on the board, so no strand may look like one. `reserved` in
     palette.stet repeats them, and palette.tests fails unless they match. */
  --flour: #fffaf0;
  --loose: #a2705f;
  --alarm: #e0173c;

  --pale: #ecd5c5;
  --soot: #24100c;
  --turmeric: #f5bd45;
  --floor: url(./grain.svg), radial-gradient(circle at 50% 45%, #5e2216, #3d140d);

  --radius: 0.7rem;
  --font-size: 16px;
  --font-heading: "Iowan Old Style", "Palatino Linotype", Palatino, Georgia, serif;
}

/* The page is always dark, since the flour has to show. */
:root.dark {
  --background: #190b08;
  --foreground: var(--flour);
  --card: #2a1510;
  --popover: #2a1510;
  --secondary: #3b2019;
  --muted: #3b2019;
  --accent: #4a2a21;
  --muted-foreground: #cfae9d;
  --border: #4a2a21;
}

h1, h2 { margin: 0; font-family: var(--font-heading); font-weight: 400; letter-spacing: 0 }
p { margin: 0 }

/* With reduced motion, only fades are gradual. Everything else takes its new shape or place at once. */
@media (prefers-reduced-motion: reduce) {
  *, ::before, ::after {
    transition-property: color, background-color, border-color, fill, stroke, opacity, visibility !important;
  }
}
