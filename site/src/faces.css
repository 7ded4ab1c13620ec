/* Sizes follow the button's, so that everything fits on any screen with no scrolling. */
.tiles {
  display: grid;
  gap: 0.45em;
  width: 100%;
  font-size: min(9cqw, 6cqh);
  line-height: 1.15;
}

.tile {
  display: grid;
  gap: 0.3em;
  min-width: 0;
  padding: 0.55em 0.7em;
  border-radius: 0.55em;
  background: #fff;
  color: #1c1917;
  text-align: start;
}

.replies .tile { display: flex; flex-wrap: wrap; align-items: center; justify-content: space-between }
.replies :global(.marks) { font-size: 0.7em }
.replies.alone { font-size: min(13cqw, 13cqh) }
.replies.alone .tile { justify-content: center; padding: 0; background: none; color: inherit; text-align: center }
.replies.alone :global(.marks) { display: none }

.questions { font-size: min(10cqw, 6.5cqh) }
.from, .effort { font-size: max(0.6em, 0.7rem); font-weight: 500 }
.from { color: #57534e }
.effort { display: flex; flex-wrap: wrap; align-items: center; gap: 0.2em 0.5em }
.dots { display: inline-flex; flex-wrap: wrap; gap: 0.2em }
.dots span { width: 0.8em; height: 0.8em; border: 0.13em solid; border-radius: 50% }
.dots .full { background: currentColor }
.aside { grid-column: 1 / -1; font-size: 0.9em; font-weight: 600 }

.tiles.many { gap: 0.3em; font-size: min(8cqw, 2.6cqh) }
.many .tile { gap: 0.1em; padding: 0.3em 0.5em }

@container (aspect-ratio > 0.8) {
  .tiles.many { grid-template-columns: 1fr 1fr; font-size: min(4.2cqw, 4.6cqh) }
  .many .tile { gap: 0.2em; padding: 0.45em 0.6em }
}

.verdict {
  display: grid;
  justify-items: center;
  gap: 0.3em;
  font-size: min(13cqw, 12cqh);
  font-weight: 700;
  line-height: 1.1;
}

.verdict :global(svg) { width: 1.6em; height: 1.6em }
