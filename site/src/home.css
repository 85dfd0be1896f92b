.home {
  max-width: 72rem;
  margin: auto;
  padding: clamp(1rem, 3vw, 2rem);
  display: grid;
  gap: 2.25rem;
}

.welcome {
  display: grid;
  grid-template-columns: 6fr 5fr;
  align-items: center;
  gap: 2rem;
  padding: clamp(1.5rem, 4vw, 3rem);
  border-radius: 1.5rem;
  background: var(--floor);
}

h1 { font-size: clamp(2.2rem, 5vw, 3.7rem); line-height: 1.05 }
h2 { font-size: 1.35rem }
.welcome p { margin: 1.25rem 0 1.75rem; font-size: 1.1rem; line-height: 1.6; color: var(--pale) }
.welcome .button { min-height: 3rem; padding-inline: 1.4rem; font-size: 1.05rem }

.welcome .button:not(.primary) { background: rgb(255 235 215 / 0.14) }
.welcome .button:not(.primary):hover { background: rgb(255 235 215 / 0.22) }

.chapters { display: grid; grid-template-columns: 1fr 1fr; gap: 2rem 3rem }

ul {
  display: grid;
  grid-template-columns: repeat(4, minmax(0, 1fr));
  gap: clamp(0.5rem, 1.2vw, 0.9rem);
  margin: 0.75rem 0 0;
  padding: 0;
  list-style: none;
}

li { margin: 0 }

.tile {
  display: grid;
  gap: 0.4rem;
  color: var(--pale);
  font-size: 0.875rem;
  line-height: 1.25;
  text-align: center;
  text-decoration: none;
}

.ground {
  display: grid;
  place-items: center;
  aspect-ratio: 1;
  border-radius: 0.9rem;
  background: var(--floor);
  transition: box-shadow 0.15s, translate 0.15s;
}

.tile:hover .ground { box-shadow: 0 0 0 2px var(--turmeric); translate: 0 -2px }

.fresh {
  display: flex;
  flex-wrap: wrap;
  align-items: center;
  justify-content: space-between;
  gap: 1rem;
  padding: 1.75rem 0 1rem;
  border-top: 1px solid var(--border);
}

.fresh p { margin-top: 0.25rem; color: var(--pale) }

@media (max-width: 50rem) {
  .welcome, .chapters { grid-template-columns: 1fr }
  .welcome p { font-size: 1rem }
}
