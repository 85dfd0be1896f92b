/* The side is never too narrow for a row of five buttons, even beside its scroll bar. */
.play {
  display: grid;
  grid-template: "floor header" auto "floor side" minmax(0, 1fr) / minmax(0, 1fr) clamp(17.25rem, 42%, 23rem);
  gap: 1.25rem 1.75rem;
  height: 100dvh;
  min-height: 20rem;
  max-width: 90rem;
  margin: auto;
  padding: 1.5rem;
}

header { grid-area: header; display: flex; align-items: center; gap: 0.6rem }
hgroup { flex: 1; display: block }
hgroup p { margin: 0; color: var(--turmeric); font-size: 0.75rem; letter-spacing: 0.08em; text-transform: uppercase }
h1 { font-size: 1.8rem; line-height: 1.15 }

.floor {
  grid-area: floor;
  container-type: size;
  display: grid;
  place-content: center;
  overflow: clip; /* A swinging board's corners mustn't pass over the buttons, and take their taps. */
  padding: clamp(0.25rem, 3vmin, 2rem);
  border-radius: 1.5rem;
  background: var(--floor);
  transition: box-shadow 3s;
}

/* The sun comes up on a finished kolam. */
.floor.dawn { box-shadow: inset 0 0 0 100vmax rgb(214 74 30 / 0.3) }

aside { grid-area: side; display: flex; flex-direction: column; gap: 1rem; overflow-y: auto; margin: -4px; padding: 4px }
.words { display: flex; flex-direction: column; gap: inherit }
.lesson { color: var(--pale); line-height: 1.5 }

/* Where both may not fit, what's said about the board comes before the lesson. */
@media (max-width: 50rem), (max-height: 45rem) {
  .words { flex-direction: column-reverse }
}

/* On a small screen all is packed closer, to leave room for the longest thing that can be said.
   status.css and finished.css do the same. */
@media (max-width: 50rem), (max-height: 39rem) {
  .play { gap: 0.375rem 0.75rem; padding: 0.5rem 0.75rem }
  h1 { font-size: 1.3rem }
  .floor { padding: 0.25rem; border-radius: 1rem }
  aside { gap: 0.375rem }
  aside > :global(label) { margin-block: 0.25rem }
  .lesson { font-size: 0.875rem; line-height: 1.3 }
  .play :global(.tools) { gap: 0.375rem }
  .play :global(.tools.trial) { margin-top: 0 }
  .play :global(.tools button) { gap: 0.1rem; min-height: 2.75rem; padding: 0.125rem 0; line-height: 1.15 }
}

@media (min-width: 50.01rem) and (max-height: 39rem) {
  .play { grid-template-columns: minmax(0, 1fr) 26rem }
}

/* The floor leaves room for all that's below it. Under 41.5rem of height it stops giving way, since
   the gaps would be too small to tap, and the words then take a scroll. */
@media (max-width: 50rem) and (orientation: portrait) {
  .play {
    --below: 19.5rem;

    grid-template: "header" auto "floor" auto "side" 1fr / minmax(0, 1fr);
    height: auto;
  }

  .play.teaching { --below: 24rem }
  .floor { height: min(100vw - 1.5rem, 58dvh, max(100dvh, 41.5rem) - var(--below)) }
  aside { overflow: visible }

  /* A scroll bar that came with a sentence would make the board narrower. */
  :global(html):has(.play) { overflow-y: scroll }
}
