/* The playing screen's layout. Everything on it that depends on the window's size is at the end of
   this sheet, even for the parts that have sheets of their own. */

/* The side is never too narrow for a row of five buttons, even beside its scroll bar. */
.play {
  display: grid;
  grid-template: "floor header" auto "floor side" minmax(0, 1fr) / minmax(0, 1fr) clamp(17.25rem, 42%, 23rem);
  gap: 1.25rem 1.75rem;
  height: 100dvh;
  min-height: 20rem;
  max-width: 90rem;
  margin: auto;
  padding: 1.5rem;
}

header { grid-area: header; display: flex; align-items: center; gap: 0.6rem }
hgroup { flex: 1; display: block }
hgroup p { margin: 0; color: var(--turmeric); font-size: 0.75rem; letter-spacing: 0.08em; text-transform: uppercase }
h1 { font-size: 1.8rem; line-height: 1.15 }

.floor {
  grid-area: floor;
  container-type: size;
  display: grid;
  place-content: center;
  overflow: clip; /* A swinging board's corners mustn't pass over the buttons, and take their taps. */
  padding: clamp(0.25rem, 3vmin, 2rem);
  border-radius: 1.5rem;
  background: var(--floor);
  transition: box-shadow 3s;
}

/* The sun comes up on a finished kolam. */
.floor.dawn { box-shadow: inset 0 0 0 100vmax rgb(214 74 30 / 0.3) }

aside { grid-area: side; display: flex; flex-direction: column; gap: 1rem; overflow-y: auto; margin: -4px; padding: 4px }
.words { display: flex; flex-direction: column; gap: inherit }
.lesson { color: var(--pale); line-height: 1.5 }

/* Smaller windows. Each block below is for some of the windows in the one before it, and adds to it.
   A window is narrow up to 50rem, as on the home screen.

     Narrow, or up to 45rem high      The lesson goes below what's said.
       Narrow, or up to 39rem high    All is packed closer.
         Not narrow                   The side is wider.
         Narrow and upright           The side goes under the floor.

   The other sizes here are measured, each with a little to spare, from the longest things that are
   said. The comments give them in pixels, at 16 to the rem. Measure again after adding a row or a
   longer sentence or lesson, or changing a font or a padding. test/fitting.py checks what README.md
   promises, in a window on each side of each limit, so change its SIZES along with these. */

/* Pinwheel's lesson, a warning about the save and three sentences end about 690 pixels down. In
   less than that, what's said about the board has to come first. */
@media (max-width: 50rem), (max-height: 45rem) {
  .words { flex-direction: column-reverse }
}

/* Even without the warning, those end about 620 pixels down unless they're packed closer. */
@media (max-width: 50rem), (max-height: 39rem) {
  .play { gap: 0.375rem 0.75rem; padding: 0.5rem 0.75rem }
  h1 { font-size: 1.3rem }
  .floor { padding: 0.25rem; border-radius: 1rem }
  aside { gap: 0.375rem }
  aside > :global(label) { margin-block: 0.25rem }
  aside :global(.alert) { padding: 0.125rem 0.625rem; font-size: 0.8125rem; line-height: 1.25 }
  .lesson { font-size: 0.875rem; line-height: 1.3 }

  aside :global(.tools) { gap: 0.375rem }
  aside :global(.tools.trial) { margin-top: 0 }
  aside :global(.tools button) { gap: 0.1rem; min-height: 2.75rem; padding: 0.125rem 0; line-height: 1.15 }

  aside :global(.status-card) { gap: 0.125rem; padding: 0.3rem 0.625rem; border-radius: var(--radius) }
  aside :global(.status-card dl) { order: 1; line-height: 1.25 }
  aside :global(.status-card dd) { font-size: 1rem }

  /* The sentences run on, so that three take no more lines than the longest hint. */
  aside :global(.message) { display: block; min-height: 2.6em; font-size: 0.875rem; line-height: 1.3 }
  aside :global(.message p) { display: inline }
  aside :global(.message p)::after { content: " " }

  aside :global(.finished) { gap: 0.375rem; padding: 0.5rem 0.625rem; border-radius: var(--radius) }
  aside :global(.finished h2) { font-size: 1.25rem; line-height: 1.15 }
  aside :global(.finished p) { font-size: 0.875rem; line-height: 1.3 }

  /* A phone on its side, at 844 by 340. With the usual side of 23rem, the lesson and three sentences
     would end just below the screen. With 26rem they take a line less. */
  @media (min-width: 50.01rem) {
    .play { grid-template-columns: minmax(0, 1fr) 26rem }
  }

  /* An upright phone. The floor gets the height that the rest leaves, down to a window of 41.5rem,
     which is the 664 pixels that README.md promises. Below that it stops giving way, since the gaps
     would be too small to tap, and the words take a scroll. */
  @media (max-width: 50rem) and (orientation: portrait) {
    /* At a width of 390, the header, the buttons and the most that's said take about 300 pixels. */
    .play {
      --rest: 19.5rem;

      grid-template: "header" auto "floor" auto "side" 1fr / minmax(0, 1fr);
      height: auto;
    }

    /* With Pinwheel's lesson they take about 350, or 375 for a hint and a warning. */
    .play.teaching { --rest: 24rem }

    .floor { height: min(100vw - 1.5rem, 58dvh, max(100dvh, 41.5rem) - var(--rest)) }
    aside { overflow: visible }

    /* A scroll bar that came with a sentence would make the board narrower. */
    :global(html):has(.play) { overflow-y: scroll }
  }
}
