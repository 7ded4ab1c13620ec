/* Sizes follow the button's, so that everything fits on any screen with no scrolling. */
.tiles {
  display: grid;
  gap: 0.45em;
  width: 100%;
  line-height: 1.15;
}

.tile {
  display: grid;
  gap: 0.3em;
  min-width: 0;
  padding: 0.55em 0.7em;
  border-radius: 0.55em;
  background: #fff;
  color: #1c1917;
  text-align: start;
}

.replies .tile { display: flex; flex-wrap: wrap; align-items: center; justify-content: space-between }
.replies :global(.marks) { font-size: 0.7em }
.replies.alone b { font-size: min(13cqw, 13cqh) }
.replies.alone .tile { justify-content: center; padding: 0; background: none; color: inherit; text-align: center }
.replies.alone :global(.marks) { display: none }

.from, .effort { font-size: clamp(0.65em, 0.8rem, 0.9em); font-weight: 500 }
.say { display: flex; align-items: center; gap: 0.3em }
.say :global(svg) { flex: none; width: 1em; height: 1em }
.from { color: #57534e }
.effort { display: flex; flex-wrap: wrap; align-items: center; gap: 0.2em 0.5em }
.dots { display: inline-flex; flex-wrap: wrap; gap: 0.2em }
.dots span { width: 0.8em; height: 0.8em; border: 0.13em solid; border-radius: 50% }
.dots .full { background: currentColor }
.aside { grid-column: 1 / -1; font-size: 0.9em; font-weight: 600 }

.tiles.many { gap: 0.3em }
.many .tile { gap: 0.2em; padding: 0.4em 0.6em }

@container (aspect-ratio > 0.8) {
  .tiles.many { grid-template-columns: 1fr 1fr }

  /* There's no height to spare for marks on a line of their own. */
  .replies:not(.many) .tile { flex-wrap: nowrap }
  .replies:not(.many) :global(.marks) { flex: none }
}

@container (aspect-ratio <= 0.8) {
  .replies.many :global(.marks) { display: none }
  .replies.many b { font-size: 1.1em }
}

.verdict {
  display: grid;
  justify-items: center;
  gap: 0.3em;
  font-size: min(13cqw, 12cqh);
  font-weight: 700;
  line-height: 1.1;
}

.verdict :global(svg) { width: 1.6em; height: 1.6em }
