.play {
  display: grid;
  grid-template: "floor header" auto "floor side" minmax(0, 1fr) / minmax(0, 1fr) min(23rem, 42%);
  gap: 1.25rem 1.75rem;
  height: 100dvh;
  min-height: 20rem;
  max-width: 90rem;
  margin: auto;
  padding: 1.5rem;
}

header { grid-area: header; display: flex; align-items: center; gap: 0.6rem }
hgroup { flex: 1; display: block }
hgroup p { margin: 0; color: var(--turmeric); font-size: 0.75rem; letter-spacing: 0.08em; text-transform: uppercase }
h1 { font-size: 1.8rem; line-height: 1.15 }

.floor {
  grid-area: floor;
  container-type: size;
  display: grid;
  place-content: center;
  overflow: clip; /* A swinging board's corners mustn't pass over the buttons, and take their taps. */
  padding: clamp(0.25rem, 3vmin, 2rem);
  border-radius: 1.5rem;
  background: var(--floor);
  transition: box-shadow 3s;
}

/* The sun comes up on a finished kolam. */
.floor.dawn { box-shadow: inset 0 0 0 100vmax rgb(214 74 30 / 0.3) }

aside { grid-area: side; display: flex; flex-direction: column; gap: 1rem; overflow-y: auto; margin: -4px; padding: 4px }
.lesson { color: var(--pale); line-height: 1.5 }

@media (max-width: 50rem) and (orientation: portrait) {
  .play {
    grid-template: "header" auto "floor" auto "side" 1fr / minmax(0, 1fr);
    gap: 0.75rem;
    height: auto;
    padding: 0.75rem;
  }

  h1 { font-size: 1.4rem }
  .floor { height: min(100vw - 1.5rem, 58dvh); border-radius: 1rem }
  aside { overflow: visible; gap: 0.75rem }
}

.tools { display: grid; grid-template-columns: 1.3fr repeat(4, 1fr); gap: 0.5rem }
.tools .wide { grid-column: span 2 }
.tools button { flex-direction: column; gap: 0.2rem; min-width: 0; height: auto; padding: 0.55rem 0; font-size: 0.875rem }

/* The row is there with or without a trial, so that nothing moves when one starts or ends. */
.tools.trial { grid-template-columns: repeat(3, minmax(3.3rem, 1fr)) 2fr; margin-top: -0.25rem }
.trial button { white-space: normal }
.trial small { grid-column: 2 / -1; align-self: center; padding-inline: 0.25rem }
.trial [aria-disabled="true"] { background: none; color: var(--turmeric); opacity: 1 }
