/* The rows have fixed heights, so her buttons are in the same place at every step. */
.board {
  position: relative;
  display: grid;
  grid-template: 7rem minmax(0, 1fr) 2.5rem / minmax(0, 1fr);
  gap: 0.5rem;
  height: calc(100dvh - var(--look-bars));
  min-height: 18rem;
  padding: 1.5rem clamp(0.5rem, 2vw, 1.5rem) 0.5rem;
  outline: none;
}

h1, p { margin: 0 }

.heading { display: grid; align-content: center; gap: 0.25rem; text-align: center }
.heading p { color: var(--muted-foreground); font-size: calc(clamp(0.9rem, 1.7vw, 1.3rem) * var(--scale)); line-height: 1.2 }
.heading h1 { font-size: calc(clamp(1.3rem, 3vw, 2.4rem) * var(--scale)); line-height: 1.1 }
.heading .badge { margin-inline-start: 0.75rem; vertical-align: middle }

.pair { display: grid; grid-template-columns: 1fr 1fr; gap: clamp(0.5rem, 2vw, 1.5rem) }
.pair[hidden] { display: none }

.big {
  display: grid;
  grid-template: minmax(0, 1fr) auto / minmax(0, 1fr);
  place-items: stretch;
  gap: 0.25rem;
  height: 100%;
  padding: clamp(0.4rem, 1.5vw, 1.25rem);
  border-radius: clamp(1rem, 2.5vw, 2rem);
  background: var(--side);
  color: var(--on-side);
  box-shadow: inset 0 -0.4rem rgb(0 0 0 / 0.18);
  text-align: center;
  white-space: normal;
  touch-action: none;
  user-select: none;
}

.big.held { box-shadow: inset 0 0.4rem rgb(0 0 0 / 0.25); filter: brightness(0.9) }

.face { display: grid; align-items: center; container-type: size }
.face > span { display: grid; font-size: min(10cqw, 6.5cqh, 3cqw + 2.5cqh) }
.arrow { display: grid; justify-items: center }
.arrow :global(svg) { width: 2rem; height: 2rem; stroke-width: 3 }

footer { flex-wrap: nowrap; line-height: 1.2 }
footer .end { margin-inline-start: auto; text-align: end }
footer button { flex: none }
footer .countdown { display: grid; gap: 0.3rem; width: max(49%, 15rem); font-size: clamp(1rem, 1.7vw, 1.3rem); font-weight: 600; text-align: center }
.countdown progress { width: 100% }
.problem { position: absolute; inset: auto 1rem 0.5rem; justify-content: center; font-size: 1.1rem }

/* They cover the top bar, which she has no need of. */
.notices { position: fixed; z-index: 100; inset: 0 0 auto; max-height: 3.25rem; overflow-y: auto; background: var(--background); font-size: 0.85rem }
.notices :global([role]) { display: flex; align-items: center; justify-content: center; gap: 1rem; min-height: 3.25rem; margin: 0; padding-inline: 1rem; line-height: 1.2 }
.notices :global(button) { flex: none }

.resting { display: grid; grid-row: 1 / -1; place-content: center; justify-items: center; gap: 0.75rem; text-align: center }
.resting :global(svg) { width: 6rem; height: 6rem; color: var(--primary-text); stroke-width: 1.5 }
.resting.delivered :global(svg) { color: var(--success) }
.resting h1 { font-size: clamp(2rem, 5vw, 3.5rem) }
.resting p { color: var(--muted-foreground); font-size: 1.4rem }

@media (height < 32rem) {
  .board { grid-template-rows: 3.75rem minmax(0, 1fr) 2.25rem; gap: 0.25rem; padding-block: 1.1rem 0.1rem }
  .heading h1 { font-size: calc(1rem * var(--scale)) }
  .arrow { display: none }
}

/* A tablet or a laptop, even in a short window, but not a phone on its side. */
@media (width >= 60rem), (width >= 36rem) and (height >= 32rem) {
  .board { padding-top: 2.75rem }
}
